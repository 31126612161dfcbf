// A bone that hasn't been earned is only a dotted outline.
pub view Bone(is_earned: Bool = true) {
  <svg class="bone" class.missed={not is_earned} viewBox="-36 -26 72 52" aria-hidden="true">
    <path
      transform="rotate(-20)"
      d="M-15-5.5H15a8 8 0 1 1 13 5.5 8 8 0 1 1-13 5.5H-15a8 8 0 1 1-13-5.5 8 8 0 1 1 13-5.5z"
    />
  </svg>
}
