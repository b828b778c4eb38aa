// The score, and what it says about the player's memory.
import fields
import extra/data_table
import ../motion/pose
import ../rules/anatomy { Figure, Place }
import ../rules/lean
import ../rules/score { Score }
import ../rules/wording
import ./gauges { LeanGauge, SlipBar }

// `first` is the player's first puppet of this animal, if this one is a correction.
pub view Report(original: Figure, rebuilt: Figure, marks: Score, first: Figure?) {
  live leaning = lean.judge(lean.features(original, marks))

  <div class="report">
    <div class="findings">
      <h2>{wording.headline(marks, @leaning)}</h2>
      <ul class="remarks">
        for remark in wording.remarks(original, marks) { <li>{remark}</li> }
      </ul>
      <dl class="marks">
        <div>
          <dt>"Proportion"</dt>
          <dd class="mark">"{marks.points()} "<small>"out of 100"</small></dd>
          <dd>"How the bones compare with each other, whatever the size."</dd>
          if first is some(puppet) {
            <dd class="first-score">
              "Your first puppet scored {score.compare(original, puppet).points()}."
            </dd>
          }
        </div>
        <div>
          <dt>"Overall size"</dt>
          <dd class="mark">{wording.size(F64(marks.size))}</dd>
          <dd>"The error that your bones share. It costs no points."</dd>
        </div>
        <div class="whole-row">
          <dt>"Character"</dt>
          <dd class="mark">{wording.verdict(@leaning.verdict)}</dd>
          <dd>{wording.oddness(@leaning)}<LeanGauge percent={@leaning.percent}/></dd>
        </div>
      </dl>
    </div>
    <BoneTable rows={rows_for(original, rebuilt, marks)}/>
  </div>
}

data Row { bone: Text, oddity: Text?, original: F64, yours: F64, slip: Int }
Row is fields.Fields

fn rows_for(original: Figure, rebuilt: Figure, marks: Score) -> List<Row> {
  Place.all.map(place => Row {
    bone: place.label,
    oddity: wording.oddity(original[Int(place)]),
    original: pose.lengths_of(original)[Int(place)],
    yours: pose.lengths_of(rebuilt)[Int(place)],
    slip: marks.slip(place),
  })
}

view BoneTable(rows: List<Row>) {
  live columns = [
    data_table.column("bone", "Bone", sortable: false),
    data_table.column("original", "Original", sortable: false, width: 72, numeric: true),
    data_table.column("yours", "Yours", sortable: false, width: 72, numeric: true),
    data_table.column("slip", "With size set aside"),
  ]

  live table = data_table.table(rows, row => row.bone, @columns, is_paged: false)

  <data_table.Table table={@table} label="Bone by bone" cards={false} class="bone-table">
    view cell(row, field) {
      match field {
        "bone" => {
          "{row.bone} "
          if row.oddity is some(oddity) { <small class="oddity">{oddity}</small> }
        }
        "original" => "{row.original.to_fixed(0)} mm"
        "yours" => "{row.yours.to_fixed(0)} mm"
        else => <SlipBar half_steps={F64(row.slip)}/>
      }
    }
  </data_table.Table>
}
