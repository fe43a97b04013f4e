/* What the whole page shares. Each view's own rules are in the sheet beside it, in src/. */
@import "stet/look";

@palette { color: #f2a93b; gray: cool }

:root {
  --backdrop: #0b131c;
  --stage: #0e1925;
  --sheet: #132233;
  --control: #1b2d40;
  --line: #8fc1ee2b;
  --notice: #ffd695;
  --plastic: #f2a93b;
  --pull: #e3f1ff;
  --marked: #35c8ff;
  --found: #2fe08d;
  --missed: #ff3d55;
  --pale-missed: #ff8593;
  --false-alarm: #b79bff;
}

dialog { --card: var(--sheet); --background: var(--sheet); --popover: var(--sheet); background: var(--sheet) }
