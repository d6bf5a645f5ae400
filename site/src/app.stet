// The front page of the local paper.
import ./columns { Key, SmallAds, Story }
import ./coupon { Coupon }
import ./crew { name_of }
import ./edition
import ./meeting { Meeting }
import ./picture { Picture }
import ./projector
import ./replay { Replay }

view Page() {
  <div class="paper light">
    <Masthead/>
    <main class.has-committee={edition.sitting is not none}>
      <Splash/>
      <div class="picture"><Picture/></div>
      <aside class="inquiry"><Key/><Coupon/></aside>
      if edition.sitting is some(committee) {
        <div class="committee"><Meeting committee={committee}/></div>
      }
      <div class="report"><Story/></div>
    </main>
    <SmallAds/>
    if projector.replaying is some(index) {
      <Replay key={index} index={index} on.close={projector.close()}/>
    }
  </div>
}

view Splash() {
  <hgroup class="splash">
    if edition.exposed is some(bib) {
      <h1>"It was {name_of(bib)}"</h1>
      <p>"Dragon dawdler unmasked by reader. Is expected to react shortly"</p>
    } else {
      <h1>"Back a bit, dragon"</h1>
      <p>"Forty squashed in two hundred attempts to park. “It’s not a photograph,” says editor"</p>
    }
  </hgroup>
}

view Masthead() {
  <header class="masthead">
    <p class="ear"><b>"Weather"</b>"Bright at first. Scattered oranges later."</p>
    <p class="title">"The Nether Wallow Bugle"</p>
    <p class="ear"><b>"Inside"</b>"Marrow judge breaks his silence. Pages 2 to 19."</p>
    <p class="dateline">
      <span>"First with the news, eventually"</span>
      <span>"Carnival Monday, {edition.year}"</span>
      <span>"Price 4p"</span>
    </p>
  </header>
}
