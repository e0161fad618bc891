import ./flight { Flight }
import ./round { Order }
import ./samples { order_for, round_of, skim }
import ./station { spot }

test "however the frames fall, each contact comes once and in order" (frame_times_ms: List<u8>) {
  cold = Order { ..order_for(:mina, -30.0, 8.0), lamp: spot(-60.0, 1.5) }
  flight = Flight(round_of([cold, order_for(:wen, -45.0, 8.0)]), cold, skim)
  var playback = Playback(Attempt { lunch: 0, flight }, 0.0), heard = List<Contact>()
  for ms in frame_times_ms {
    heard += playback.advance(F64(ms) / 1000.0)
    expect heard == playback.contacts()
  }

  heard += playback.advance(60.0)
  expect heard == flight.contacts and heard.size == 5
  expect playback.seconds == flight.duration() and not playback.is_playing
}
