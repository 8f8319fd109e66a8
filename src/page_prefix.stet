// Every reference begins with `document/party/`, which says what page it's for in any draft.

pub fn of_page(document: Str, party: Str) -> Text { "{document}/{party}/" }

// Returns "" if the reference has fewer than two slashes.
pub fn of_reference(reference: Str) -> Str {
  (document, some(rest)) = reference.cut('/') else return ""
  (party, some(_)) = rest.cut('/') else return ""
  reference[..document.size + party.size + 2]
}
