import ./versions { Version }

pub fn version(text: Str) -> Version { Version.read(text) else panic("not a version") }
