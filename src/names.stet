// The name of an episode or a session. It's one word, in any script, and is compared byte for byte.
pub type Name = Text where is_name(it)

fn is_name(text: Str) -> Bool {
  1 <= text.size <= 128 and text.char_list().all(c => not (c.is_space() or c.is_unsafe_to_print()))
}

// A session's name only has to be unique within its episode.
pub data SessionId { episode: Name, session: Name }
