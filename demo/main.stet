// An afternoon on a weak signal. A station loops its warnings, and a radio near Dargo tunes in
// partway through a block, with one bit in a hundred wrong. It repairs what it can.

import random
import warncast { Area, Event, Receiver }
import ../station { Label, Message }

const bits_per_second = 1200
const error_rate = 0.01
const dargo = Area { region: 305, district: 3 }

type Radio { receiver: Receiver, static: random.Rng, bits_heard: Int = 0 }

fn main() {
  smoke = on_air(1, 1, [3, 4], :advice, "Smoke near Dargo. Stay informed.")
  fire = on_air(1, 2, [3, 4], :emergency, "Bushfire north of Dargo. Leave now by Dargo Road.")
  flood = on_air(2, 1, [3], :watch_and_act, "Mitchell River is rising. Move stock uphill.")
  elsewhere = on_air(3, 1, [9], :emergency, "Grass fire at Omeo. Shelter now.")
  all_clear = station.encode_cancellation(Label { region: dargo.region, number: 1, revision: 3 })

  var radio = Radio { receiver: Receiver.new(dargo, repair: true), static: random.new(1) }
  radio.listen(flood[5..], passes: 1)
  radio.listen(smoke + flood + elsewhere, passes: 40)
  radio.listen(fire + flood + elsewhere, passes: 40)
  radio.listen(all_clear + flood + elsewhere, passes: 40)
  radio.receiver.each_warning(warning => Console.print("Still showing: {warning.text}"))
}

fn on_air(
  number: station.Number,
  revision: u16,
  districts: [station.District],
  urgency: station.Urgency,
  text: Str,
) -> List<u8> {
  label = Label { region: dargo.region, number, revision }
  station.encode(Message { label, districts, urgency, text })
}

fn Radio.listen(edit self, pass: [u8], passes: Int) {
  for _ in 0..passes {
    for byte in pass {
      for at in reverse 0..8 { @hear((byte >> at) & 1 == 1) }
    }

    @receiver.drop_stale(event => show(event, @bits_heard))
  }
}

fn Radio.hear(edit self, sent: Bool) {
  @bits_heard += 1
  bit = if @static.chance(error_rate) { not sent } else { sent }
  @receiver.feed_bit(bit, event => show(event, @bits_heard))
}

fn show(event: Event, bits_heard: Int) {
  line = match event {
    :announced(warning) => "BEEP #{warning.number} {warning.urgency.title}: {warning.text}"
    :restored(warning) => "#{warning.number} {warning.urgency.title}: {warning.text}"
    :corrected(warning) => "#{warning.number} corrected: {warning.text}"
    :withdrawn(withdrawal) => "#{withdrawal.number} withdrawn ({withdrawal.reason.name})"
  }

  seconds = bits_heard / bits_per_second
  Console.print("{seconds / 60}:{(seconds % 60).zero_pad(2)} {line}")
}
