// The requests that the model's tests are made of.

// ## Boots

// A sample version. Its rank is its place in the spec's order, written out by hand.
pub table Build | written: Str | in_csv: Str | rank: Int {
  two           | "2"          | "2"         | 0
  two_0_0       | "2.0.0"      | "'2.0.0"    | 0
  two_0_1       | "2.0.1"      | "'2.0.1"    | 1
  two_9         | "2.9"        | "'2.9"      | 2
  two_10        | "2.10"       | "'2.10"     | 3
  ten           | "10"         | "10"        | 4
}

// In the order that the pages list them.
pub type Device = d1 | d2
pub type Component = loader | radio

pub type BadName = capital | empty | markup | too_long

pub table BadName.written(self) -> Text {
  :capital  => "Radio"
  :empty    => ""
  :markup   => "<b>x</b>"
  :too_long => "é".repeat(65)
}

// A JSON value that isn't a version. Readers of JSON often refuse the last three.
pub type Junk = suffix | blank | too_long | number | null | object | huge | half_pair | deep

pub table Junk.written(self) -> Text {
  :suffix    => `"1.0-rc1"`
  :blank     => `""`
  :too_long  => "\"{"ü".repeat(65)}\""
  :number    => "2.10"
  :null      => "null"
  :object    => `{"radio":"2"}`
  :huge      => "1e999"
  :half_pair => `"\ud83d"`
  :deep      => "[".repeat(200) + "]".repeat(200)
}

// Staff see a string's contents, and any other value's JSON.
pub table Junk.shown(self) -> Text {
  :suffix    => "1.0-rc1"
  :blank     => ""
  :too_long  => "ü".repeat(64)
  :half_pair => "\u{fffd}"
  :deep      => "[".repeat(64)
  else       => @written()
}

// `spare` is for filling a device up.
pub type Name = component(Component) | bad(BadName) | spare(Spare)
pub type Spare = Int where 1 <= it <= 63

pub table Name.written(self) -> Text {
  :component(component) => component.name
  :bad(name)            => name.written()
  :spare(number)        => "c{number}"
}

pub type Value = build(Build) | junk(Junk)

pub table Value.written(self) -> Text {
  :build(build) => "\"{build.written}\""
  :junk(junk)   => junk.written()
}

// There are few idempotency keys, so that they're often reused.
pub type Tag = a | b

// Each tag is sent in a header of its own. `serial` is a field beside the versions.
pub data Boot {
  device: Device,
  entries: Map<Name, Value>,
  tag: Tag? = none,
  second_tag: Tag? = none,
  serial: Junk? = none,
}

pub fn Boot.tags(self) -> List<Tag> { [@tag, @second_tag].filter_map<Tag>(tag => tag) }

// A body that can't be read as a boot. Most of these hold a version that may be a rollback.
pub type Garble = empty | cut_short | not_utf8 | repeated_name | no_versions

pub table Garble.written(self) -> List<u8> {
  :empty         => []
  :cut_short     => concat([`{"versions":{"radio":"2"`])
  :not_utf8      => concat([`{"versions":{"radio":"2","loader":"`, [0xff], `"}}`])
  :repeated_name => concat([`{"versions":{"radio":"2","radio":"2"}}`])
  :no_versions   => concat([`{"radio":"2"}`])
}

// ## Staff's actions

pub type Person = admin | ann

pub table Remark | is_allowed: Bool | is_blank: Bool {
  empty          | true             | true
  spaces         | true             | true
  longest        | true             | false
  too_long       | false            | false
}

pub table Remark.written(self) -> Text {
  :empty    => ""
  :spaces   => "   "
  :longest  => "é".repeat(500)
  :too_long => "x".repeat(501)
}

// `missed` is how many of the incident's latest reports they haven't seen. With `is_revoked`, the
// device's key is revoked first, and replaced afterward.
pub data Attempt {
  by: Person = :ann,
  number: Number,
  closes: Bool = false,
  missed: Missed = 0,
  note: Remark = :longest,
  is_revoked: Bool = false,
}

pub type Number = Int where 1 <= it <= 3
pub type Missed = Int where -1 <= it <= 2

// ## Steps

// `fills` reports 63 spares. `floods` repeats a report until the device is over its limit, and
// restarts the server to lift that. `resends` repeats a request exactly: the latest, or one a few
// before that. `looks` opens a component's list, and `presses` sends the last button that was found
// there.
pub type Step =
  | reports(Device, Component, Build, Tag?)
  | boots(Boot)
  | garbles(Device, Garble)
  | fills(Device)
  | floods(Device, Build)
  | resends(Back)
  | rekeys(Device)
  | baseline(Component, Build?)
  | acts(Attempt)
  | looks(Component)
  | presses(Person, Component, Remark)
  | outage
  | hour_on
  | hour_back

pub type Back = Int where 0 <= it <= 3
