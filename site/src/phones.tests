// The largest mask on the smallest phones.
import test_tabs { open_blank_tab, wait }
import ./paint/tags
import ./player { Player }
import ./reader { ring_type, small_type, tag_type }
import ./rules/gauge { Gauge }
import ./rules/grades { Grade }
import ./rules/plane { position }
import ./rules/puzzle { Puzzle }

with test_tabs

fn on_a_phone(grade: Grade, number: Int) -> Player {
  tab = open_blank_tab()
  tab.add_touch_screen()
  tab.visit("/?mask=sun&grade={grade.name}&no={number}")
  Player { tab, mask: :sun }
}

test "on a small phone, each of the Sun's counts, rings and rim numbers can be read" {
  set_time_limit(5m)
  (grade, number) = each((Grade.classic, 1), (Grade.deep, 3))
  (width, height) = each((320, 568), (375, 553), (568, 320))
  Puzzle { clues, answer } = Puzzle(:sun, number, grade)
  upright = on_a_phone(grade, number)
  upright.tab.resize(width, height, pixel_ratio: 2.0)
  wait(200ms)
  for is_turned in [false, true] {
    player = if is_turned { upright.turn() } else { upright }
    gauge = Gauge(clues, if is_turned { :turned } else { :upright })
    for tag in tags.hang(clues, answer) {
      expect player.number_at(tag.center, tag_type) == tag.wanted
    }

    for (depths, size) in [(clues.depths, ring_type), (clues.rim, small_type)] {
      for corner, depth in depths {
        expect player.number_at(position(corner), size) == gauge.reading(depth)
      }
    }
  }
}
