// What can be wrong with a deck's file, and how the teacher is told.
import ./deck { max_pictures }

pub type Mistake =
  | no_colon
  | second_colon
  | no_name
  | control_character
  | odd_line_break
  | mistyped_heading(typed: Text, heading: Text)
  | repeated_picture(Text)
  | unlisted_word(Text)
  | unknown_words(List<Text>)
  | together(picture: Text, words: List<Text>)
  | too_many_pictures

pub type DeckError = at_line(Int, Mistake) | too_few_pictures

DeckError is Shown {
  fn text(self) -> Text {
    :at_line(line_number, mistake) = self else return "a game needs at least two pictures"
    message = match mistake {
      :no_colon => "expected a picture, a colon and its words, as in 'Anna: hat, glasses'"
      :second_colon => "a line can have only one colon"
      :no_name => "the picture needs a name before the colon"
      :control_character => "there's a control character in this line"
      :odd_line_break => "there's an unusual line break here, so type it again with Enter"
      :mistyped_heading(typed, heading) =>
        "'{typed}' looks like a heading, so write '{heading}:', or rename the picture"
      :repeated_picture(name) => "the picture '{name}' is already in the deck"
      :unlisted_word(name) => "'{name}' isn't on the 'words:' line"
      :unknown_words(names) => "the deck has no word {quoted(names).join(" or ")}"
      :together(picture, names) =>
        "the picture '{picture}' has {quoted(names).join(" and ")}, which are never together"
      :too_many_pictures => "a deck can have at most {max_pictures.with_commas()} pictures"
    }

    "line {line_number}: {message}"
  }
}

fn quoted(names: [Text]) -> List<Text> { names.map(name => "'{name}'") }
