// The badge changes color at every bounce, and so does the thread that it leaves behind.
// `shade` is the thread's color where it dips under.
pub table Dye | color: Literal | shade: Literal {
  cyan        | "#4fd8e8"      | "#3f9bb3"
  pink        | "#ff6fa5"      | "#b35486"
  lime        | "#a5e063"      | "#78a05e"
  violet      | "#a68bff"      | "#7864c2"
  orange      | "#ff9559"      | "#b56d55"
  blue        | "#5c9dff"      | "#4670c2"
}

pub fn Dye.after(bounces: Size) -> Dye { Dye.all[bounces % Dye.all.size] }
