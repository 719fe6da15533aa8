// A small drawing of a manuscript page. Its characters fill with ink, and then its panels with
// tone, unless it has no backgrounds.
import ../../src/board { Page }

pub view ManuscriptPage(page: Page) {
  <svg
    class="manuscript inking-{page.inking.progress.name} backgrounds-{page.backgrounds.progress.name}"
    class.marked={page.is_marked}
    viewBox="0 0 60 84"
    aria-hidden="true"
  >
    <rect class="paper" x="0.5" y="0.5" width="59" height="83" rx="1.5"/>
    // Odd and even pages face each other, so they're mirrored.
    <g transform={if page.number % 2 == 0 { "matrix(-1 0 0 1 60 0)" }}>
      <path class="panel" d="M5 36h32l-5 18H5zM40 36h15v18H35zM5 57h50v22H5z"/>
      <path class="figure" d="M9 54q0-6 7-6t7 6zM32 79q0-8 9-8t9 8z"/>
      <circle class="figure" cx="16" cy="43.5" r="3.5"/>
      <circle class="figure" cx="41" cy="65.5" r="4.5"/>
    </g>
    <text x="30" y="27" text-anchor="middle">"{page.number}"</text>
  </svg>
}
