// Draws the bones that aren't on a puppet.
import ../motion/pile { Pile }
import ../motion/silhouette
import ../motion/staging { Staging }
import ../rules/anatomy { Bone, Shape }
import ../rules/animal { Looks }
import ./bones { BoneArt }

// A leg bone is still tied to its twin from the far side.
pub view LooseBone(bone: Bone, looks: Looks) {
  if bone.shape is :upper_leg | :lower_leg {
    <g class="far" transform="translate(0 5.5)">
      <BoneArt shape={bone.shape} length={bone.length()} looks={looks}/>
    </g>
  }
  <BoneArt shape={bone.shape} length={bone.length()} looks={looks}/>
}

// An area round a bone that takes the pointer, since the bone itself may be thin.
pub view Grip(shape: Shape, length: F64) {
  live corners = silhouette.corners(shape, length).map(corner => corner.svg())

  <path class="grip" d="M {@corners.join(" L ")} Z"/>
}

// A mound behind the pile, so that taking a bone out doesn't leave the others in midair.
pub view Sawdust(staged: Staging) {
  live rise = staged.pile.height * staged.camera.zoom * 0.92
  live outline = "M 0 {staging.floor} c 20 {-0.6 * @rise} 140 {-@rise} 320 {-@rise}"
    + " s 300 {0.4 * @rise} 320 {@rise} q -320 34 -640 0 Z"

  <path fill="url(#sawdust)" d={@outline}/>
  <path fill="url(#shavings)" d={@outline}/>
}
