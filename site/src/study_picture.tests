import test_tabs { BrowserTab, css, wait }
import ./shelving { keep_and_read }
import ./visitor { open_studio }

with test_tabs

// A line across the sky, where Bands makes its rings.
const places = List.filled_by(24, i => (700 + 10 * i, 300))

// The dots still show, two pixels apart, so each is the mean of four pixels.
fn greens_on_show(tab: BrowserTab, study: Study) -> List<Int> {
  picture = css("canvas[aria-label$='{study.name}']")
  scale = tab.bounding_box(picture).width / 1000.0
  places.map(((x, y)) => {
    four = [(-0.5, -0.5), (0.5, -0.5), (-0.5, 0.5), (0.5, 0.5)]
    four.sum(by => tab.color_at(picture, F64(x) * scale + by.0, F64(y) * scale + by.1).g) / 4
  })
}

// Each is the mean over a square of the full print that's two dots across.
fn greens_in_print(study: Study) -> List<Int> {
  colors = printer.print_once(Job {
    sheets: study.work.still().sheets,
    inks: study.work.stack.on_table(),
    ruling: study.work.ruling,
    frame: Frame { pixels: 1000 },
  })

  places.map(((x, y)) => {
    List.filled_by(196, i => Int(colors[((y - 7 + i / 14) * 1000 + x - 7 + i % 14) * 4 + 1])).sum()
      / 196
  })
}

fn mean_difference(a: [Int], b: [Int]) -> Int {
  List.filled_by(a.size, i => (a[i] - b[i]).abs()).sum() / a.size
}

test "each study's picture has its own moiré" {
  set_time_limit(2m)
  tab = open_studio()
  flat = keep_and_read(tab)
  tab.click("Bands")
  wait(3500ms)
  bands = keep_and_read(tab)
  wait(500ms)
  (plain, banded) = (greens_in_print(flat), greens_in_print(bands))
  for (study, own, other) in [(flat, plain, banded), (bands, banded, plain)] {
    seen = greens_on_show(tab, study)
    expect 2 * mean_difference(seen, own) < mean_difference(seen, other)
  }
}
