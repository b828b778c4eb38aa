@import "stet/look";
@import "./styles/art.css";
@import "./styles/house.css";

@palette { color: #e2ac45; gray: warm }
