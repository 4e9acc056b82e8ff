// Says what each of the three marks on the leaks means.
import ../rules/survey { least_gain }

pub view Legend() {
  <p class="legend">
    "Who'd gain {least_gain} or more: "
    <span><i class="paint-red" role="img" aria-label="Red square"></i> "Red "</span>
    <span><i class="paint-blue" role="img" aria-label="Blue diamond"></i> "Blue "</span>
    <span><i class="neutral" role="img" aria-label="Gray dash"></i> "Neither"</span>
  </p>
}
