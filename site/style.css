@import "stet/look";
@import "./art.css";

@palette { color: #cf402d; gray: warm }
