import ../varieties { Variety }
import ./stalk { Stalk }

pub view Masthead() {
  <header class="masthead">
    <hgroup>
      <h1>"Wheat for Fields Like Ours"</h1>
      <p>
        "Find a better wheat from only the trials that resemble your farm, compared where they grew side by side."
      </p>
    </hgroup>
    <svg class="wide-only" viewBox="0 -110 440 110" aria-hidden="true">
      for i, variety in Variety.all key i {
        <g class="behind">
          <Stalk x={30 + 23 * i} height={variety.height - 22} lean={i * 5 % 11 - 4}/>
        </g>
        <Stalk x={18 + 23 * i} height={variety.height} lean={i * 7 % 9 - 2}/>
      }
    </svg>
  </header>
}
