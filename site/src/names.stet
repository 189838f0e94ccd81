// Draw a player's name in a <bdi>, or a Hebrew or Arabic one reorders the words around it.

// Such as "Ann, Bo and Cy".
pub view Names(names: List<Text>, before_last: Str = " and ") {
  for place, name in names key place {
    if place > 0 {
      {if place == names.size - 1 { before_last } else { ", " }}
    }
    <bdi>{name}</bdi>
  }
}
