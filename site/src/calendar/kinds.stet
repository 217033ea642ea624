// Whether a line means company. The page guesses from its name, and she has the last word.
import ../reading/words

pub type Kind = chore | visit

const visit_words: List<Text> = """
  visit visiting lunch dinner supper brunch tea coffee party picnic wedding outing trip away walk
  club choir class group circle meeting bridge bingo cards quiz church chapel mass temple mosque
  synagogue library market shop shopping cinema movie theatre theater concert museum centre center
  swim swimming yoga dance dancing bowling volunteer volunteering come coming staying doctor dentist
  optician clinic hospital nurse appointment hairdresser haircut
  """.words()
  .list()
  .map(word => "{word}")

// "Phone the dentist" is done from home.
const chore_verbs: List<Text> = """
  call phone ring write send email order pay renew cancel confirm make bake cook clean wash take
  pill pills tablets
  """.words()
  .list()
  .map(word => "{word}")

pub fn guess(name: Str) -> Kind {
  texts = words.split(name).map(word => word.text)
  if texts.first() is some(verb) and chore_verbs.has(verb) { return :chore }
  if texts.any(is_visit_word) { :visit } else { :chore }
}

fn is_visit_word(word: Text) -> Bool {
  visit_words.any(known => word == known or word == "{known}s")
}

expect guess("Lunch with my niece") == :visit and guess("Ann comes over") == :visit
expect guess("Bins") == :chore and guess("Phone the dentist") == :chore
