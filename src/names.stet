// What devices and components may be called.

pub type DeviceId = Text
  where is_name(it),
    "must be 1 to 64 letters, digits or any of -_.: and start with a letter or a digit"

// There are no capitals, so that "Radio" can't get a fresh floor beside "radio".
pub type ComponentName = Text
  where is_name(it) and it == it.lower_ascii(),
    "must be 1 to 64 lower-case letters, digits or any of -_.: and start with a letter or a digit"

fn is_name(text: Str) -> Bool {
  1 <= text.size <= 64
    and (text[0].is_letter() or text[0].is_digit())
    and text.bytes.all(c => c.is_letter() or c.is_digit() or c is '-' | '_' | '.' | ':')
}
