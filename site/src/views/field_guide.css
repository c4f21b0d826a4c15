.guide { width: min(760px, 100vw - 20px); max-width: none }
h2 { outline: none }
ol { display: grid; gap: 6px }
figure { margin: 0; text-align: center }
figcaption { margin-top: 2px; font-size: 12px }

.specimens { display: flex; flex-wrap: wrap; justify-content: space-evenly }
.specimens figure { width: 92px }

.crossovers { display: grid; grid-template-columns: repeat(3, minmax(0, 170px)); gap: 5%; margin: 8px 0 }
