// The account of where the wood has gone.
import ./tally { Grams }

pub view Ledger(grams: Grams) {
  <aside aria-label="Where the wood has gone">
    <div class="shares" aria-hidden="true">
      <span class="wood" style.flex-grow={grams.wood}></span>
      <span class="charcoal" style.flex-grow={grams.charcoal}></span>
      <span class="ash" style.flex-grow={grams.ash}></span>
      <span class="gas" style.flex-grow={grams.gas}></span>
    </div>
    <dl>
      <Entry name="Wood" color="wood" grams={grams.wood}/>
      <Entry name="Charcoal" color="charcoal" grams={grams.charcoal}/>
      <Entry name="Ash" color="ash" grams={grams.ash}/>
      if grams.bucket > 0 {
        <Entry name="In the bucket" color="part" grams={grams.bucket}/>
      }
      <Entry name="Gas" color="gas" grams={grams.gas}/>
      <Entry name="Laid" color="total" grams={grams.laid}/>
    </dl>
  </aside>
}

view Entry(name: Str, color: Literal, grams: Int) {
  <div class={color}><dt>{name}</dt><dd>"{grams.with_commas()} g"</dd></div>
}
