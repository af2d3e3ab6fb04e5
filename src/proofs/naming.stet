part of naming

// No group is out of the player's reach: its own letters name it, and no other family.
pub proof fn letters_name_the_group(group: [Family], letters: Str, shore: [Family]) {
  require group.size > 0, families.is_picked_from(group, shore), families.are_distinct(shore)
  require letters.chars.remaining() == group.map(family => family.letter)
  claim is_a_group(letters, shore) and named(letters, shore) == group

  filter_same(
    shore,
    family => group.has(family),
    family => letters.chars.remaining().has(family.letter),
  )
}
