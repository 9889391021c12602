@import "stet/look";

@palette { color: #c8372d; gray: warm }

:root {
  --tarmac: #39465e;
  --handkerchief: #d93b32;
}

.clap { --sound: #ffd34e }
.knees { --sound: #6fe0cf }
.stamp { --sound: #ff9478 }
