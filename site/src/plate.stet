// A drawing of three dumplings on a plate, for the screens that have little else to show.

pub view Plate() {
  <svg class="plate" viewBox="0 0 220 130" aria-hidden="true">
    <path class="steam" d="M82 38c-8-9 8-14 0-25M110 30c-8-9 8-16 0-27M138 38c-8-9 8-14 0-25"/>
    <ellipse class="rim" cx="110" cy="103" rx="106" ry="24"/>
    <ellipse class="well" cx="110" cy="102" rx="88" ry="17"/>
    <g transform="translate(110 84)"><Dumpling/></g>
    <g transform="translate(70 103) rotate(-6)"><Dumpling/></g>
    <g transform="translate(148 104) rotate(6)"><Dumpling/></g>
  </svg>
}

view Dumpling() {
  <path
    class="dough"
    d="M-37 0q-6-8 2-14q-1-10 9-12q3-9 14-7q5-7 12-5q7-2 12 5q11-2 14 7q10 2 9 12q8 6 2 14q-37 16-74 0z"
  />
  <path class="pleats" d="M-26-26l7 10M-12-33l4 12M0-38v15M12-33l-4 12M26-26l-7 10"/>
}
