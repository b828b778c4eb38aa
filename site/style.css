@import "stet/look";
@import "./styles/art.css";

@palette { color: #e2ac45; gray: warm }
