// The adviser's portrait, beside something that the adviser says.

pub view Professor(children: view(), ...div) {
  <div class="professor" ...>
    <svg viewBox="0 0 64 64" role="img" aria-label="Professor Stilt, your adviser">
      <path class="gown" d="M 6 68 Q 10 52 27 54 Q 44 52 48 68 Z"/>
      <path class="plumage" d="M 21 40 V 55 L 27 61 L 33 55 V 40 Z"/>
      <path class="beak" d="M 37 32 Q 54 31 59 44 Q 47 41 35 43 Z"/>
      <circle class="plumage" cx="27" cy="33" r="14"/>
      <circle class="lens" cx="31" cy="33" r="6"/>
      <circle class="gown" cx="32.5" cy="33.5" r="1.3"/>
      <path d="M 25 32 L 14 29"/>
      <path class="gown" d="M 17 17 V 24 Q 27 20 37 23 V 16 Z M 7 16 L 27 8 L 48 13 L 27 19 Z"/>
      <path class="tassel" d="M 26 13 L 10 17 V 27"/>
    </svg>
    <p>children()</p>
  </div>
}
