// Helpers that answer a question as a truthful checker would, who goes by its words alone. They
// share no code with the program.
import ./verdict { Choice }

// The words for each thing that a question offers.
pub fn phrases_in(question: Str) -> List<Str> { question.split_text(", or ") }

// Whether the picture has this thing, besides any others like it that the words set aside.
pub fn shows<T: Equal>(picture: [T], thing: T, words: Str) -> Bool {
  set_aside = words.cut_text("(besides ").1?.cut(' ').0.to_int() else 0
  picture.count(it => it == thing) > set_aside
}

// `is_seen` says whether the checker sees what one of the question's phrases offers.
pub fn true_choice(question: Str, is_seen: fn(Str) -> Bool) -> Choice {
  match phrases_in(question).map(phrase => is_seen(phrase)) {
    [true] => :yes
    [false] => :no
    [true, true] => :both
    [true, false] => :first
    [false, true] => :second
    else => :neither
  }
}
