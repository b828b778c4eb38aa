@import "stet/look";
@import "./styles/art.css";
@import "./styles/house.css";
@import "./styles/workshop.css";
@import "./styles/comparison.css";
@import "./styles/report.css";
@import "./styles/sketchbook.css";
@import "./styles/summary.css";

@palette { color: #e2ac45; gray: warm }
