// The stored data, and the rules that every change to it has to follow.
import server/saved_state { Tx }
import server/store

pub type DeviceId = Text
  where is_device_id(it),
    "must be 1 to 64 letters, digits or any of -_.: and start with a letter or a digit"

fn is_device_id(text: Str) -> Bool {
  1 <= text.size <= 64
    and (text[0].is_letter() or text[0].is_digit())
    and text.bytes.all(c => c.is_letter() or c.is_digit() or c is '-' | '_' | '.' | ':')
}

// `key_id` names the device's one key, and is none once that's revoked.
pub data Device { enrolled_at: Moment, key_id: Text? }

pub type State { pub devices: store.Table<Text, Device> = store.Table() }
pub State is store.Tables

pub const database = saved_state.Database<State>.new()

pub State is saved_state.Stored {
  keeps_members = true

  // This runs after every change. If a rule is broken, nothing is saved.
  fn rules(before: State, after: State, edit tx: Tx) {
    State { devices } = after  // A new table won't compile until it's listed here.

    devices_stay = devices.all_changes(before.devices, (_, _, device) => device is not none)
    tx.guard_rule("a device is never removed", devices_stay)
  }
}
