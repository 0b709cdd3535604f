# followme
This server makes calls follow the staff of a small office or guest house. Each callee keeps a
schedule in their own time zone, such as a desk phone by day, a mobile in the evening, and
do-not-disturb at night and on holidays. They can also block callers, and cap how often they're rung.

When a call arrives, a phone or trunk asks the server about it. The server replies with the devices to
ring and their order, or says to answer busy or divert. It rings nothing itself. It speaks a line
protocol of its own over TCP, and not SIP, and logs each decision to standard error.

Its main rules, such as the caps and do-not-disturb, are proved. Parsing, the wording of replies and
surviving a crash are only tested. [What's proved](#whats-proved) has the details.

## Trying it
Run these commands in bash, in this folder. They build the server and start it, with one token for the
administrator and one for a trunk. It saves its state in the folder `data`, which shouldn't exist yet,
so it warns that it's starting with none.

    stet build
    ADMIN=$(openssl rand -hex 16) TRUNK=$(openssl rand -hex 16)
    TOKENS=admin:$ADMIN,trunk:$TRUNK tmp/main --listen 127.0.0.1:5070 --data data &
    SERVER=$!
    sleep 1

Sign in, add a callee who may be rung once a minute, and call her twice:

    exec 3<> /dev/tcp/127.0.0.1/5070
    cat >&3 << END
    AUTH $ADMIN
    ADD ann Europe/Berlin
    FOLLOW ann anytime daily 00:00-24:00 mobile
    CAP ann 1 60
    DIVERT ann voicemail
    CALL ann +15550100
    CALL ann +15550100
    END
    head -7 <&3

The first five replies are `OK`. The first call rings her mobile, and the second goes to her voicemail,
since her cap is full for 60 more seconds. The server's log shows a line for each call too.

    RING mobile
    DIVERT voicemail cap 60

Now give her working hours, quiet nights and holidays, and ask what would ring at two times:

    cat >&3 << END
    FOLLOW ann work mon-fri 09:00-17:00 desk mobile
    DND ann night daily 22:00-07:00
    BREAKTHROUGH ann pager
    HOLIDAYS de 01-01 05-01 10-03 12-25 12-26 2027-03-26 2027-03-29
    OBSERVE ann de
    PREVIEW ann 2027-03-01T10:00
    PREVIEW ann 2027-03-28T02:30
    END
    head -7 <&3

After five more `OK`s, each preview gives the instant in UTC, the rule and the devices. Berlin's clocks
skip 02:30 on that second date, so it means the first instant after the gap.

    OK 2027-03-01T09:00:00.000Z follow:work desk mobile
    OK 2027-03-28T01:00:00.000Z dnd:night pager

To stop the server, send it SIGTERM, and wait while it saves its state:

    kill $SERVER
    wait $SERVER

## Using it
A request is one line of words, and replies come in order. The first line is `AUTH token`. After that,
a line that's empty or all white space is ignored and gets no reply, so it will do as a keepalive.

A change replies `OK`, and a listing is `OK n` followed by n lines. Any request may get
`ERR word explanation` (src/rejection.stet has them all), and then changes nothing, except that
after `ERR unsure` or no reply it may have been saved.

### Asking about a call
`CALL callee [caller [via…]]` asks what to do with a call. `via` lists those who have already diverted
or forwarded it. The reply is one of these:

| Reply | Meaning |
|-|-|
| `RING device…` | Ring these, in this order. It counts as one attempt |
| `DIVERT target reason` | Nothing rings, and the call goes to the callee's divert |
| `BUSY reason` | Nothing rings, and the call is a loop or blocked, or there's no divert, or it's the caller, in `via`, the callee or one of their devices |

The reason is the first of these that applies:

1. `loop`, if the callee is in `via`, or if devices were chosen and all of them are. None are chosen
   for a blocked caller, or for a hushed one during do-not-disturb or a holiday.
2. `blocked`, if the caller's entry says so.
3. `dnd`, or `unavailable` if no rule or `HERE` covers this time.
4. `cap SECONDS` or `redial SECONDS`, with the wait until that cap allows an attempt, rounded up. If
   both are full, it's the one with the longer exact wait, and `cap` on a tie.

After a divert, add that callee's name to `via` when you ask about the next one. The devices are chosen
as for any call. Then those that are in `via` are left out, and the rest ring in their order. So a
phone that forwards to its callee isn't rung again, if `via` spells it as the callee's settings do.

A trunk has to send the caller as one word, with `%20` for a space, since the next word is read as
`via`. `CALL ann` is just the same as `CALL ann anonymous`. If a call's ID is withheld and it has a
`via`, send `anonymous` as its caller.

Any word will do for a caller. Each byte that isn't visible ASCII becomes `%` and two upper-case hex
digits, and the first 96 characters are kept, even if that cuts an escape. So `Müller` is
`M%C3%BCller`, in the log and when it's compared with a divert or a pattern. A word in `via` that
isn't a valid address is ignored.

### Setting up callees
| A callee's settings | |
|-|-|
| `FOLLOW callee rule days hours device…` | Adds or replaces a rule. Of those that cover a time, the last one added wins |
| `DND callee rule days hours` | The same for do-not-disturb, which beats every follow-me rule |
| `DROP callee rule` | Removes a rule |
| `HERE callee [time device…]` | Rings those devices until that time, in place of the follow-me rules, or clears that |
| `BREAKTHROUGH callee [device…]` | Sets what rings during do-not-disturb and holidays |
| `OBSERVE callee [calendar]` | Makes a calendar's holidays do-not-disturb all day, or stops that |
| `CAP callee rings seconds` | Allows that many attempts in any window. It starts at 10 in 60 |
| `REDIAL callee [rings seconds]` | Allows each caller that many in any window, or turns that off. It starts off |
| `CALLER callee pattern [treatment]` | Adds or replaces a caller entry, or removes it |
| `DIVERT callee [target]` | Sets or clears the divert |
| `ZONE callee zone` | Moves the schedule to another IANA time zone |
| `SHOW callee` | Lists the settings, as commands |
| `PREVIEW callee time [caller]` | Gives the instant, the rule and the devices for a local or RFC 3339 time. It ignores both caps, and with no caller, the entries too |

| The office | |
|-|-|
| `ADD callee zone`, `REMOVE callee`, `CALLEES` | Adds, removes and lists callees |
| `HOLIDAYS calendar date…` | Makes or replaces a calendar. A date is `2027-03-29`, or `12-25` for every year |
| `FORGET calendar` | Removes a calendar that nobody observes |
| `CALENDARS`, `CALENDAR calendar` | Lists the calendars, or one's dates |

Days are `daily`, or like `mon-thu,sat`. Hours are like `09:00-17:00` or `00:00-24:00`, and stop just
before their end. `22:00-07:00` runs into the morning after each of its days.

A rule only replaces one of its own kind. A `FOLLOW` with the name of a `DND` rule, or the reverse,
gets `ERR other_kind` until `DROP` has freed that name.

A callee's devices are those in their breakthrough list, in any of their `FOLLOW` rules, whatever its
hours, or in their `HERE`, whatever its time. Their divert may not be one of them. A `DIVERT`,
`FOLLOW`, `BREAKTHROUGH` or `HERE` that would make it one gets `ERR own_device`. Settings that an
earlier build saved may overlap. They're kept, and calls get `BUSY` in place of `DIVERT` until they no
longer do. The rule has limits:

- The server can't tell a voicemail from a phone, so a voicemail needs two addresses to be both a
  device and the divert.
- A phone's other addresses aren't checked, and nor are colleagues' settings.

### Ringing here until a given time
After `HERE ann 2027-03-01T15:00 room12 mobile`, a call before 15:00 rings room12 and then mobile,
even at an hour that no rule covers. From 15:00 on, ann's schedule applies again. A second `HERE`
replaces the first, and `HERE ann` clears it, if there is one.

- **It doesn't lift do-not-disturb or a holiday.** At those times it applies only if all of its 1 to
  10 devices are on the breakthrough list. Otherwise the call goes as it would with no `HERE`.
- The time is written as for `PREVIEW`, and may have passed. A local one is read in the callee's zone
  as it's sent, and a later `ZONE` doesn't move it.
- Its rule is `here`, in the log and in `PREVIEW`. It has no start, so a preview of any earlier time
  gives it too.
- `SHOW` lists it last, in UTC, until it's cleared or replaced, even after its time.
- Loops, caller entries and both caps apply as they do to any call.

### Who may ring, and how often
A callee may have 200 caller entries. A pattern's bytes are escaped as a caller's are, both to set an
entry and to remove one, and `SHOW` lists the escaped form. So `CALLER ann Müller block` blocks
`Müller`. A pattern is never cut: one that's then over 96 characters gets `ERR bad_address`. Escapes
that you type yourself are compared exactly, so `M%C3%BCller` matches too, and `M%c3%bcller` doesn't.

If a pattern ends in `*`, it matches each caller that begins with the rest, so `*` alone matches
everyone. Otherwise it matches only that caller. It's compared with the tidied caller, and never with
`via`. Of the entries that match, one without a final `*` wins, and else the longest. But if a block's
pattern is the tidied caller itself, it always wins, even if it ends in `*`.

| Treatment | Meaning |
|-|-|
| `allow` | The schedule applies. A caller who matches no entry gets this |
| `hush` | The same, but during do-not-disturb and holidays nothing rings, and the reason is `dnd` |
| `block` | At any hour the reply is `BUSY blocked`, even with a divert. The rule is `block:PATTERN` |

So `CALLER ann * hush` and `CALLER ann mum allow` let only mum ring ann's pager at night.

Under `REDIAL`, each tidied caller has their own count, whatever their entry. Every ring counts
against both caps, and a call that rings nothing counts against neither. These settings have limits:

- A caller ID can be forged. A caller who changes theirs gets round a block and starts a new count,
  and one who borrows another's gets that caller's treatment and uses up their count.
- Callers who share an ID, such as `anonymous`, share an entry and a count.
- The redial cap looks only at the callee's latest 1,000 rings. Once 1,000 others have followed a
  ring, it no longer counts, even inside the window.

### Tokens
`TOKENS` gives each token a name. The token named `admin` may do everything. Any other may call and
read calendars, and may see and change the settings of the callee who has the token's name.

Removing a callee doesn't revoke their token. It can still call, and can see and change a new callee
who's given the same name. To revoke a token, take it out of `TOKENS` and restart the server.

## Running it for real
- There's no TLS, so keep the server on a network that you trust.
- Zone rules are built into the program. Build it again with a newer Stet when a country changes them.
- The data holds the caller of each callee's latest 1,000 rings, whether or not `REDIAL` is on.
- With every callee at every limit, the server takes about 250 MB of memory, and about 870 MiB
  (910 MB) while it saves.

### Upgrading
Stop the server with SIGTERM before you start a new build. After a crash or a kill, the same build
starts as usual, but a different one refuses the data and exits with 2, since its rules could give the
last commands other results. There are two ways to go on:

- Start the old build, stop it with SIGTERM, and then start the new one.
- Set `DATA_NEW_RULES=1` for one start of the new build, which then runs those commands by its own rules.

A build from before `HERE` refuses the data that this one saves, so keep a copy if you may go back.

### The log
Each decision is one line. `rule` is what chose the devices, and `devices` are those that rang. `at`
is the instant at which the schedule was read for that reply, written as `PREVIEW` writes it: in UTC,
with three decimals, or six if it has microseconds.

    info: routed callee="ann" caller="100" user="trunk" rule="follow:work" devices="desk" reply="RING desk" at="2027-03-01T09:00:00.000Z"

Calls go on if standard error is a pipe that isn't read. The server holds 1 MB of lines, and drops
the rest. Once the pipe is read, the next line or the shutdown brings one that says how many weren't
written. The limit is that a stalled log loses its lines, and their count, if the server ends first.
A shutdown waits about 5 seconds for the pipe to be read, and a kill doesn't wait.

### The disk
A change, or a call that rings, is saved before it gets its reply. If a ring can't be saved, as on a
full disk, the call gets an error and nothing rings, because a restart would forget that ring and could
go over the cap.

A call that's turned away writes nothing to the disk. The limit is a call that would have rung when
it arrived, and then loses a race to another call or a change: it may be written before it's turned
away. It counts against neither cap, but on a full disk it gets an error in place of its reply.

### Sizes
- An office may have 1,000 callees, and 300 calendars of 1,000 dates each.
- A callee may have 64 rules and 200 caller entries, and a list may have 10 different devices.
- A cap allows 1 to 1,000 rings in 1 to 86,400 seconds.
- A line may have 16 KB.
- The name of a callee, a rule or a calendar is 1 to 32 of `a-z 0-9 - _ .`.
- An address is 1 to 96 visible ASCII characters, and is compared exactly as it's written. A device or
  a divert has to be one, and so does a pattern once it's escaped.

### Connections and floods
One token, even the administrator's, may hold at most half of the connections that the server has
room for, rounded up. Its next `AUTH` gets `ERR full`, and that connection is closed. A place comes
back when a connection ends. With a limit of 1,024 open files there's room for 448, so a token gets 224.

A connection that the server is closing stays open for up to 8 seconds while its client keeps sending,
so that the client can read its `ERR` line. Only the latest to end may do so: as many as a quarter of
the room that isn't signed in, and at least one. Older ones are cut off, so a flood of refused
connections doesn't keep phones out, even at the flood's own address. The limits are:

- In a flood, or on a server that's nearly full, a refused client that's still sending may be cut off
  before it has read its `ERR` line.
- That quarter is worked out as each connection ends. Sign-ins that need more than the other three
  quarters may get `ERR full` in the meantime.
- If a stranger fills the room with first lines that never end, newcomers take the places of those at
  the busiest address. So a phone at the stranger's own address can get `ERR full` if it doesn't send
  `AUTH` as soon as it connects.

## What's proved
The compiler proves each of these rules for every input, when you run `stet prove`.

- **The cap.** Over any run of commands, with changing caps and calls in any order, a call only rings
  if fewer than the cap then in force rang in the window before it. So no window holds more rings
  than its cap. A cap that's lowered can't undo earlier rings, and `REMOVE` starts the count again.
- **The redial cap.** The same holds for each caller and the redial cap, counting only the callee's
  latest 1,000 rings.
- **Turning away.** A call that gets `BUSY` or `DIVERT` leaves everyone's settings and counts alone.
- **Caller entries.** If a block's pattern is the tidied caller itself, it applies. Otherwise, of the
  entries that match, the exact one does, or else the longest. A blocked caller gets `BUSY`, and so
  neither rings nor is diverted. A hushed one rings nothing during do-not-disturb or a holiday.
- **Do-not-disturb.** When a do-not-disturb rule or one of the callee's holidays covers the local
  time, only their breakthrough devices ring, even with a `HERE`. A call that's under both caps, and
  isn't hushed, blocked or in a loop, rings all of them. If a `HERE` that hasn't run out names only
  breakthrough devices, it rings just those.
- **Here.** Outside do-not-disturb and holidays, a call that's under both caps, and isn't blocked or in
  a loop, rings `HERE`'s devices in their order until its time. From then on, `HERE` never chooses the
  devices. A local time is read in the zone that the callee has as it's set, and no other change moves
  it. Setting or clearing `HERE` leaves the rules, the other settings and both counts as they were.
- **Gaps and overlaps.** In any zone, a local time resolves to the first instant at which the clocks
  show it or anything later, which is the end of a gap or the earlier instant of an overlap. A
  schedule passes that time at exactly that instant. Working either out always ends, with no panic.
- **Following.** With no do-not-disturb, holiday or `HERE` in force, a call that's under both caps, and
  isn't blocked or in a loop, rings the devices of the last rule that covers the time, in their order.
- **Forwarding.** A call never rings a device that's in its `via`. Wherever this list says which
  devices ring, those are left out and the rest keep their order. If devices were chosen and that
  leaves none, the reply is `BUSY loop`, whatever the divert and the caps.
- **Diverts.** A call is never diverted to its callee, one of their devices, its caller or anyone in
  its `via`. If the divert is none of those, a call that rings nothing goes there, unless it's blocked
  or in a loop. No change makes a callee's divert one of their devices.
- **Reasons.** A `BUSY` or `DIVERT` gives the true reason and wait, in the order listed above.
- **Callers.** A `CALL` that fits in a line is never refused for how its caller or `via` is spelled, or
  for having no caller. Tidying leaves a valid address as it is.
- **Calls and previews.** Both are routed the same way, by the callee's own zone, rules, holidays,
  `HERE` and caller entries. No call gets `RING` without being counted. Working out what a callee's
  call gets always ends, with no panic.
- **Changes.** A command changes the setting, callee or calendar that it names, and no other. An
  allowed one is only refused if what it names is missing, already there or still observed, if it's past
  a limit or out of range, if it names a rule of the other kind, or if it would make the divert a
  device. One that's refused changes nothing. While a callee exists, each of their rules stays until
  it's dropped, or replaced by one of its own name and kind.
- **The log.** Each call that gets `RING`, `BUSY` or `DIVERT` logs one line. The line is made from the
  same decision as the reply, with the instant at which the schedule was read.
- **Access.** Every request is checked against the name that its connection signed in with. Nobody
  but the administrator can change another's settings or a calendar, and apart from `CALL`, no
  answer or refusal that they get depends on another callee.
- **Connections.** A connection runs no request until it's counted against its token. The token's limit
  refuses it exactly when that token already holds half of the room. That doesn't promise it a way in,
  since two other tokens can fill the server between them.

### Where the proofs stop
Apart from those about callers and connections, they begin with a request that has been parsed. They
end with an answer that hasn't been worded. They trust Stet's libraries for each zone's offsets, for
who owns a token, and for the engine, which runs one command at a time and brings the same state back
after a restart.

- A failing disk can refuse any change, or any call that would ring. A call that gets `ERR unsure`,
  or no reply, may count against both caps though nothing rang, and have no `routed` line in the log.
- The caps, blocks and do-not-disturb are proved of a callee's own replies. A divert to another
  address of their phone, or a colleague's rule or divert, can still send a call to it.
- They go by the time at which a call is decided. A slow disk delays the reply, so two rings can
  come closer together than a cap allows, and a `HERE`'s ring can come just after its end.
- `HERE` is proved to end by the machine's date. If that's set back, it applies again.
- The caps are proved by the readings of the clock that they go by. Putting the date ahead while the
  server is down moves that clock, and frees rings early.
- A log line is proved to be handed to the logger, and no further.

### What's only tested
Tests check each of these, and no proof does.

- Requests are parsed correctly, each refusal gives the right error, and replies and log lines have the
  right words.
- A blank line is ignored, and a call with no caller is from `anonymous`.
- `PREVIEW` answers for every time in range.
- The right addresses count as a callee's own devices, for `ERR own_device` and for holding back a
  divert. It's proved that no call is diverted to anything that their schedule or `HERE` rings at any
  time.
- Reading an odd caller never panics, it's tidied as described, and the right words of a `via` are kept.
- `CALLER` takes any word that fits once it's escaped, and spells it as `CALL` does.
- An earlier build's settings load unchanged, and its rings count against `CAP` and no caller.
- A call that's turned away needs no write to the disk, unless it loses a race.
- While the log is stalled calls go on, and each line is either written later or counted.
- Confirmed changes and counted rings survive a crash or a power failure.
- Calls and changes that arrive together keep to the rules, and an allowed request gets to the engine.
- The clock that caps go by keeps real time when a running server's date is set, and through the
  restarts after that.
- The engine is given these rules, and each call is given the present time.
- The room is the server's real one, and a connection keeps its place until it ends and then gives it
  back.
- Connections that are being closed leave room for sign-ins, and still get their `ERR` line.
- Tokens are checked, the other limits on connections hold, and the saved files are private.

Generated tests also compare the whole server with a plain model through changes and restarts, both
caps' waits with another, and calls around clock changes with the zone library. slow/full_office.py,
which the gate doesn't run, fills every callee's rules, entries, `HERE` and rings.

### What's checked as it runs
Names, addresses, zones, periods, caps and lists are checked as they're read from a request or from
the disk. A call under a date before 1970 or after 8999 panics, which ends its connection.
