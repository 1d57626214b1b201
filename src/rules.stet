// The law, as the adviser says it applies to this estate.

// The rules that apply. None has a default, since each is a legal judgment.
pub data Rules {
  // The classes of debt, with the first to be paid first.
  debt_order: List<Text>,
}
