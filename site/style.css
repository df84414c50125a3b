@import "stet/look";

@palette { color: #ffc94d; gray: cool }

:root {
  --ink: #1b1533;
  --screen: #171338;
  --gold: #ffd45e;
}

main { display: grid; grid-template-columns: repeat(3, 1fr); gap: 1rem; }
