// Takes each step on the server and in the model, and compares the replies.
import json
import server/scenarios { Reply, TestClient, checkpoint, move_clock, power_loss, start }
import ./model_history { Acted, meets, Model, Offer, Refusal, RefusedEntry, Sent }
import ./model_pages { check_everything, checked_button }
import ./model_samples {
  Attempt, Boot, Build, Component, Device, Garble, Name, Person, Remark, Step, Tag, Value,
}
import ./scenes {
  act, log_in, new_device, new_staff, press, replace_key, set_baseline, with_server,
}

// Runs these on a fresh server, and then compares all that it shows.
pub fn play(steps: [Step]) {
  with_server(() => {
    admin = log_in("admin")
    ann = new_staff(admin, "ann")
    var clients = Device.all.map(device => new_device(admin, device.name))
    var model = Model {}
    for step in steps {
      match step {
        :reports(device, component, build, tag) => model.send(clients, Boot {
          device,
          entries: Map.of_pairs([(Name.component(component), Value.build(build))]),
          tag,
        })
        :boots(boot) => model.send(clients, boot)
        :garbles(device, garble) => model.garble(clients, device, garble)
        :floods(device, build) => model.flood(clients, device, build)
        :fills(device) => {
          spares = List.filled_by(63, i => (Name.spare(i + 1), Value.build(:two_9)))
          model.send(clients, Boot { device, entries: Map.of_pairs(spares) })
        }
        :resends(back) => if model.boots.reversed().get(back) is some(boot) {
          model.send(clients, boot)
        }
        :rekeys(device) => model.rekey(ann, :ann, edit clients, device)
        :baseline(component, build) => {
          set_baseline(admin, component.name, build?.written else "")
          model.baselines[component.name] = build
        }
        :acts(attempt) =>
          model.attempt(if attempt.by is :ann { ann } else { admin }, edit clients, attempt)
        :looks(component) => model.look(ann, component)
        :presses(by, component, note) =>
          model.press(if by is :ann { ann } else { admin }, by, component, note)
        :outage => {
          power_loss()
          start([])
        }
        :hour_on => move_clock(1h)
        :hour_back => move_clock(-1h)
      }
    }

    check_everything(model, admin)
  })
}

// ## Devices' requests

fn Boot.post(self, client: TestClient) -> Reply {
  entries = @entries.map<Text>((name, value) => "{json.quote(name.written())}:{value.written()}")
  serial = if @serial is some(junk) { `"serial":` + junk.written() + "," } else { "" }
  body = "\{{serial}\"versions\":\{{entries.join(",")}}}"
  scenes.post_under_keys(client, @tags().map<Str>(tag => tag.name), body)
}

// Whatever its key, and whatever else its boot holds, a report is judged by all that came before
// it. A boot is left out of the history only if that already ends with each of its accepted
// entries, under the same key, from the last day and since the device's own key was issued. Several
// keys count as none.
fn Model.send(edit self, clients: [TestClient], boot: Boot) {
  (device, at) = (boot.device, Moment.from_ms(checkpoint().at))
  tag: Tag? = if boot.tags() is [only] { only } else { none }
  reply = boot.post(clients[Int(device)])
  @boots.push(boot)
  if not 1 <= boot.entries.size <= 64 {
    expect reply.status() == 400
    return @refuse_whole(device, "unreadable", at)
  }

  (accepted, refused) = @split_entries(boot)
  if accepted.is_empty() {
    expect reply.status()
      == if refused.all(entry => entry.reason == "too_many_components") { 409 } else { 400 }
  } else {
    expect reply.status() == 201 and reply.text_at("device") == device.name
    expect reply.int_at("reports.size") == accepted.size
  }

  check_refused(reply, refused)
  if not refused.is_empty() {
    @refusals.push(Refusal { device, entries: refused, after: @history.size, at })
  }

  is_retry = tag is not none and accepted.all(((component, build)) => {
    @from(device, component).last() is some(latest)
      and latest.tag == tag
      and latest.build == build
      and at - latest.at < 24h
      and @place(latest) >= (@keyed_after.get(device) else 0)
  })

  for index, (component, build) in accepted {
    is_flagged = @from(device, component).any(earlier => earlier.build.rank > build.rank)
    if not is_retry {
      id = reply.text_at("reports.{index}.id")
      expect not @history.any(earlier => earlier.id == id)
      (floor, baseline) = (@floor(device, component), @baseline(component))
      @add(Sent { id, device, component, build, tag, floor, baseline, is_flagged, at })
    }

    sent = @from(device, component).pop() else panic("it was just sent")
    expect reply.text_at("reports.{index}.id") == sent.id
    fields = ["component", "version", "floor", "rollback", "baseline", "meets_baseline"]
    expect fields.map<Text>(field => reply.json_at("reports.{index}.{field}")) == [
      "\"{component}\"",
      build_json(build),
      build_json(@floor(device, component)),
      "{is_flagged}",
      build_json(sent.baseline),
      if meets(build, sent.baseline) is some(answer) { "{answer}" } else { "null" },
    ]
  }
}

fn Model.garble(edit self, clients: [TestClient], device: Device, garble: Garble) {
  at = Moment.from_ms(checkpoint().at)
  expect clients[Int(device)].call_with_bytes("POST", "/api/reports", garble.written()).status()
    == 400
  @refuse_whole(device, "unreadable", at)
}

fn Model.flood(edit self, clients: [TestClient], device: Device, build: Build) {
  entries = Map.of_pairs([(Name.component(:radio), Value.build(build))])
  @send(clients, Boot { device, entries, tag: :a })
  scenes.flood(clients[Int(device)].with_header("idempotency-key", "a"), "radio", build.written)
  @refuse_whole(device, "too_many_boots", Moment.from_ms(checkpoint().at))
  start([])
}

fn check_refused(reply: Reply, refused: [RefusedEntry]) {
  if refused.is_empty() {
    expect not reply.contains("refused")
    return
  }

  expect reply.int_at("refused.size") == refused.size
  for index, entry in refused {
    expect reply.text_at("refused.{index}.component") == entry.name.written()
    expect reply.text_at("refused.{index}.reason") == entry.reason
  }
}

fn build_json(build: Build?) -> Text {
  if build is some(known) { "\"{known.written}\"" } else { "null" }
}

// ## Staff's requests

fn Model.rekey(
  edit self,
  staff: TestClient,
  by: Person,
  edit clients: List<TestClient>,
  device: Device,
) {
  clients[Int(device)] = replace_key(staff, device.name, "{by.name}-password")
  @keyed_after[device] = @history.size
}

fn Model.attempt(edit self, staff: TestClient, edit clients: List<TestClient>, attempt: Attempt) {
  verb = if attempt.closes { "close" } else { "acknowledge" }
  incident = @incidents.get(attempt.number - 1) else {
    expect act(staff, verb, attempt.number, 1 - attempt.missed, attempt.note.written()) == 404
    return
  }

  if attempt.is_revoked {
    expect staff.post("/devices/{incident.device.name}/revoke", "", :form).status() == 303
  }

  (seen, at) = (incident.reports.size - attempt.missed, Moment.from_ms(checkpoint().at))
  status = act(staff, verb, incident.number, seen, attempt.note.written())
  expect status == @answer(incident, attempt, seen)
  if attempt.is_revoked { @rekey(staff, attempt.by, edit clients, incident.device) }

  if status == 303 {
    @incidents[attempt.number - 1].actions.push(Acted {
      by: attempt.by,
      closes: attempt.closes,
      note: attempt.note,
      after: @history.size,
      at,
    })
  }
}

fn Model.look(edit self, staff: TestClient, component: Component) {
  button = checked_button(self, staff, component.name, "new") else return
  @offers[component] = Offer { button, after: @history.size }
}

// Nobody has seen an alarm that came after the button was shown.
fn Model.press(edit self, staff: TestClient, by: Person, component: Component, note: Remark) {
  offer = @offers.get(component) else return
  at = Moment.from_ms(checkpoint().at)
  expect press(staff, offer.button, note.written()).status()
    == if note.is_allowed { 303 } else { 400 }
  if not note.is_allowed { return }

  for incident in @new_incidents(component.name) {
    if @latest_alarm(incident) >= offer.after { continue }
    @incidents[incident.number - 1].actions.push(Acted {
      by,
      closes: false,
      note,
      after: @history.size,
      at,
    })
  }
}
