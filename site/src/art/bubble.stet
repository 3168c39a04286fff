// What the traveler says, beside their head.

pub view Bubble(words: Str) {
  live width = 36 + 9 * words.char_count()

  <g transform="translate(62 -440)">
    <g class="bubble">
      <path
        d="M0 0l12-22q-12 0-12-14v-20q0-14 14-14H{@width - 14}q14 0 14 14v20q0 14-14 14H34z"
        fill="white"
      />
      <text x={@width / 2} y="-40">{words}</text>
    </g>
  </g>
}
