@import "stet/look";

@palette { color: #f6c945; gray: cool }

canvas { display: block; width: 100%; height: 600px; }
