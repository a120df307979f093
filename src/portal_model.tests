// Compares the portal with a slow model that's written from the spec's words. The model counts
// seconds one at a time, and checks every session at the end of each.
import ./date { Date }
import ./entry { Connect, DeviceEvent, Entry, Event, SignIn, Traffic }
import ./mac { Mac }
import ./portal { Portal, SessionId }
import ./session { State }

// The numbers are small so that limits often fall on the same tick.
type Device = laptop | phone
type Guest = ann | bob
type Bytes = Int where 0 <= it <= 4
type Limit = Int where 1 <= it <= 3

data Plan { quota: Bytes, idle_after: Limit, idle_limit: Limit, time_limit: Limit? }

type Step =
  | next_tick
  | check_limits
  | connect(Device)
  | sign_in(Device, Guest, Plan)
  | traffic(Device, sent: Bytes, received: Bytes)
  | sign_out(Device)
  | forget(Device)
  | extend(Device, Guest?, bytes: Limit)
  | take_back(Device, Guest?, bytes: Limit)
  | end(Device, Guest?)

data Gift { bytes: Int, was_online: Bool, is_taken_back: Bool = false }

data Visit {
  device: Device,
  guest: Guest? = none,
  has_device: Bool = true,
  // Each state that it has been in, and the second at which that began.
  states: List<(Int, State)>,
  plan: Plan? = none,
  used: Int = 0,
  used_since_sign_in: Int = 0,
  // The latest sign-in's quota, and the one that the guest was told of each time they ran out.
  quota: Int = 0,
  quotas_used_up: List<Int> = [],
  bytes_left: Int = 0,
  bytes_owed: Int = 0,
  // Every extension since the latest sign-in.
  gifts: List<Gift> = [],
  seconds_quiet: Int = 0,
  seconds_online: Int = 0,
}

data Model { second: Int = 0, visits: List<Visit> = [] }

fn Visit.state(self) -> State { @states[@states.size - 1].1 }

fn Visit.is_online(self) -> Bool { @state() is :active | :idle }

fn Visit.become(edit self, second: Int, state: State) {
  if state != @state() { @states.push((second, state)) }
}

fn Visit.run_out(edit self, second: Int) {
  @become(second, :exhausted)
  @quotas_used_up.push(@quota)
}

fn Visit.latest_gift(self) -> Size? {
  @gifts.find_last_where(gift => gift.was_online == @is_online() and not gift.is_taken_back)
}

fn Visit.take_back(edit self, second: Int, bytes: Int) {
  at = @latest_gift() else return
  if @gifts[at].bytes != bytes { return }
  @gifts[at].is_taken_back = true
  if @is_online() {
    @quota -= bytes
    @bytes_left -= bytes
    if @bytes_left <= 0 { @run_out(second) }
  } else {
    @bytes_owed -= bytes
  }
}

fn Model.add_visit(edit self, device: Device) -> Size {
  @visits.push(Visit { device, states: [(@second, :unauthenticated)] })
  @visits.size - 1
}

fn Model.visit_on(edit self, device: Device) -> Size {
  @visits.find_where(visit => visit.device == device and visit.has_device) else @add_visit(device)
}

fn Model.find(self, device: Device, guest: Guest?) -> edit Visit? {
  @visits.first_where(visit => visit.device == device and visit.guest == guest)
}

fn Model.end_tick(edit self) {
  for edit visit in @visits {
    plan = visit.plan else continue
    if not visit.is_online() { continue }
    if visit.seconds_quiet == plan.idle_limit or plan.time_limit == visit.seconds_online {
      visit.become(@second, :expired)
    } else if visit.seconds_quiet == plan.idle_after {
      visit.become(@second, :idle)
    }

    visit.seconds_quiet += 1
    visit.seconds_online += 1
  }

  @second += 1
}

fn Model.sign_out(edit self, device: Device) {
  for edit visit in @visits {
    if visit.device == device and visit.is_online() { visit.become(@second, :expired) }
  }
}

fn Model.sign_in(edit self, device: Device, guest: Guest, plan: Plan) {
  var at = @visit_on(device)
  if @visits[at].guest is some(holder) and holder != guest {
    @sign_out(device)
    @visits[at].has_device = false
    at = @visits.find_where(visit => visit.device == device and visit.guest == guest)
      else @add_visit(device)
  }

  edit visit = @visits[at]
  (visit.guest, visit.has_device, visit.plan) = (guest, true, plan)
  visit.quota = plan.quota + visit.bytes_owed
  (visit.bytes_left, visit.used_since_sign_in) = (visit.quota, 0)
  (visit.bytes_owed, visit.seconds_quiet, visit.seconds_online) = (0, 0, 0)
  visit.gifts.clear()
  visit.become(@second, :active)
  if visit.bytes_left == 0 { visit.run_out(@second) }
}

fn Model.count_traffic(edit self, device: Device, sent: Int, received: Int) {
  at = @visit_on(device)
  edit visit = @visits[at]
  visit.used += sent + received
  visit.used_since_sign_in += sent + received
  if not visit.is_online() { return }

  visit.bytes_left -= sent + received
  if visit.bytes_left <= 0 {
    visit.run_out(@second)
  } else if sent > 0 {
    visit.seconds_quiet = 0
    visit.become(@second, :active)
  }
}

fn Model.take_step(edit self, step: Step) {
  match step {
    :next_tick => @end_tick()
    :check_limits => {}
    :connect(device) => _ = @visit_on(device)
    :sign_in(device, guest, plan) => @sign_in(device, guest, plan)
    :traffic(device, sent, received) => @count_traffic(device, sent, received)
    :sign_out(device) => @sign_out(device)
    :forget(device) => @visits.retain(visit => visit.device != device)
    :extend(device, guest, bytes) => if edit @find(device, guest) is some(visit) {
      visit.gifts.push(Gift { bytes, was_online: visit.is_online() })
      if visit.is_online() {
        visit.quota += bytes
        visit.bytes_left += bytes
      } else {
        visit.bytes_owed += bytes
      }
    }
    :take_back(device, guest, bytes) => {
      second = @second
      if edit @find(device, guest) is some(visit) { visit.take_back(second, bytes) }
    }
    :end(device, guest) => {
      second = @second
      if edit @find(device, guest) is some(visit) and visit.is_online() {
        visit.become(second, :expired)
      }
    }
  }
}

fn Device.mac(self) -> Mac {
  Mac.read("00000000000{Int(self)}") else panic("it's an address")
}

fn find(portal: Portal, device: Device, guest: Guest?) -> SessionId? {
  portal.sessions.ids()
    .first_where(id => portal.mac(id) == device.mac() and portal.username(id) == guest?.name)
}

fn take_step(edit portal: Portal, step: Step, second: Int) {
  event: Event = match step {
    :next_tick => :tick
    :check_limits => return portal.check_limits()
    :connect(device) => :connect(Connect { mac: device.mac() })
    :sign_in(device, guest, Plan { quota, idle_after, idle_limit, time_limit }) => {
      :sign_in(SignIn {
        mac: device.mac(),
        user: guest.name,
        quota,
        idle_after,
        idle_limit,
        time_limit,
      })
    }
    :traffic(device, sent, received) => :traffic(Traffic { mac: device.mac(), sent, received })
    :sign_out(device) => :sign_out(DeviceEvent { mac: device.mac() })
    :forget(device) => :forget(DeviceEvent { mac: device.mac() })
    :extend(device, guest, bytes) => {
      if find(portal, device, guest) is some(id) { expect portal.perform(id, :extend(bytes)) }
      return
    }
    :take_back(device, guest, bytes) => {
      _ = portal.perform(find(portal, device, guest) else return, :take_back(bytes))
      return
    }
    :end(device, guest) => {
      _ = portal.perform(find(portal, device, guest) else return, :end)
      return
    }
  }

  portal.apply(Entry { at: Date { tick: Moment.from_seconds(second) }, event })
}

fn Model.report(self) -> List<Text> {
  lines = @visits.map(visit => {
    linked = @visits
      .filter(other => other == visit or (visit.guest is not none and other.guest == visit.guest))
      .map(other => "{other.device.mac()}")
    extra = (visit.bytes_owed, visit.latest_gift().map(at => visit.gifts[at].bytes) else 0)
    bytes = (visit.used, visit.used_since_sign_in, visit.quota, visit.quotas_used_up, extra)
    "{visit.guest?.name else "-"} {visit.device.mac()} {bytes} {visit.states} {linked.sorted()}"
  })

  lines.sorted()
}

fn report(take portal: Portal) -> List<Text> {
  portal.check_limits()
  lines = portal.sessions.ids().map(id => {
    session = portal.sessions.at(id)
    var states = session.history.map(change => (change.at.seconds(), change.state))
    states.dedup_by(((_, state)) => state)
    linked = portal.linked_sessions(id).map(other => "{portal.mac(other)}")
    quotas_used_up = session.history.filter_map(change => {
      if change.reason is :quota_used(quota) { some(quota) } else { none }
    })

    extra = (session.kept_bytes, session.latest_extension() else 0)
    bytes = (session.used(), session.used_since_sign_in(), session.quota, quotas_used_up, extra)
    "{portal.username(id) else "-"} {portal.mac(id)} {bytes} {states} {linked.sorted()}"
  })

  lines.sorted()
}

// Each step may be followed by a tick, or a long run would seldom reach a limit.
test "the portal agrees with the model after every step" (steps: List<(Step, Bool)>) {
  var portal = Portal.new(), model = Model {}
  for (step, ticks) in steps {
    for next in [step, Step.next_tick][..1 + Int(ticks)] {
      model.take_step(next)
      take_step(edit portal, next, model.second)
      expect report(portal) == model.report()
    }
  }
}

// Drawn steps seldom extend one session several times, and then name the right amounts.
test "take-backs agree with the model after any four steps of one session" {
  plan = Plan { quota: 2, idle_after: 1, idle_limit: 1, time_limit: none }
  choices: List<Step> = [
    :next_tick,
    :sign_in(:laptop, :ann, plan),
    :traffic(:laptop, 0, 2),
    :sign_out(:laptop),
    :extend(:laptop, :ann, 1),
    :extend(:laptop, :ann, 2),
    :take_back(:laptop, :ann, 1),
    :take_back(:laptop, :ann, 2),
  ]

  start: List<Step> = [:sign_in(:laptop, :ann, plan), :extend(:laptop, :ann, 1)]
  for number in 0..choices.size.pow(4) {
    var portal = Portal.new(), model = Model {}
    chosen = List.filled_by(4, at => choices[number / choices.size.pow(at) % choices.size])
    for step in start + chosen {
      model.take_step(step)
      take_step(edit portal, step, model.second)
      expect report(portal) == model.report()
    }
  }
}
