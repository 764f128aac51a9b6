// The page's sentences about the rules' values.
import ../rules/standing { Standing }

// Gives the head handle and then the tail handle, as in "8 / −6".
pub fn handles(standing: Standing) -> Text {
  (head, tail) = standing.spare() else return "—"
  "{head} / {tail}".replace("-", "−")
}
