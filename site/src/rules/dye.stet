// The badge changes color at every bounce, and so does the thread that it leaves behind.
pub table Dye | color: Literal {
  cyan        | "#4fd8e8"
  pink        | "#ff6fa5"
  lime        | "#a5e063"
  violet      | "#a68bff"
  orange      | "#ff9559"
  blue        | "#5c9dff"
}

pub fn Dye.after(bounces: Size) -> Dye { Dye.all[bounces % Dye.all.size] }
