// The confirmation as a sheet of paper.
import ../rules/catalog { shop_name }
import ../rules/letter { Entry, Letter, ParcelSection, RevisionSection }

pub view Sheet(letter: Letter) {
  <article class="sheet light" aria-label="Printable confirmation">
    <header>
      <p class="shop">{shop_name}</p>
      <p class="reference">
        <b>"Order {letter.reference}"</b> <span>"Placed {letter.date}"</span>
        if letter.revision is some(revision) { <strong class="revision">{revision.title}</strong> }
        if letter.caveat is some(caveat) { <strong class="caveat">{caveat}</strong> }
      </p>
    </header>
    if letter.revision is some(revision) { <Changes revision={revision}/> }
    <div class="opening">
      <div><h2>{letter.headline}</h2><p>{letter.opening}</p></div>
      if not letter.recipient.is_empty() {
        <address>
          <h3>"Deliver to"</h3>
          for i, line in letter.recipient key i { <span>{line}</span> }
        </address>
      }
    </div>
    for parcel in letter.parcels { <ParcelPart parcel={parcel}/> }
    if not letter.unavailable.is_empty() {
      <section class="missing">
        <h3>"Unavailable, and not charged"</h3>
        <ul>
          for entry in letter.unavailable {
            <li><b>{entry.label}</b> <span>{entry.detail}</span></li>
          }
        </ul>
      </section>
    }
    <section class="whole">
      <div>
        <h3>"Whole order"</h3>
        for note in letter.footnotes { <p class="note">{note}</p> }
      </div>
      <dl>
        for entry in letter.totals { <Figure entry={entry}/> }
        <Figure entry={letter.total} class="sum"/>
        for entry in letter.balance { <Figure entry={entry} class="balance"/> }
      </dl>
    </section>
  </article>
}

view Changes(revision: RevisionSection) {
  <div class="changes">
    <h3>"What has changed"</h3>
    if revision.summary is some(summary) {
      <p>{summary}</p>
    } else {
      <ul>
        for change in revision.changes {
          <li>
            <b>{change.label}</b>
            for i, detail in change.details key i { <span>{detail}</span> }
          </li>
        }
      </ul>
    }
  </div>
}

view ParcelPart(parcel: ParcelSection) {
  <section class="part">
    <div>
      <h3>{parcel.title}</h3>
      <p class="arrives">{parcel.arrives}</p>
      if not parcel.address.is_empty() {
        <p class="addressed">
          <b>"Addressed to"</b>
          for i, line in parcel.address key i { <span>{line}</span> }
        </p>
      }
      for note in parcel.notes { <p class="note">{note}</p> }
    </div>
    <dl>
      for entry in parcel.items { <Figure entry={entry}/> }
      for entry in parcel.shares { <Figure entry={entry} class="share"/> }
      <Figure entry={parcel.charge} class="sum"/>
    </dl>
  </section>
}

view Figure(entry: Entry, ...div) {<div ...><dt>{entry.label}</dt><dd>{entry.detail}</dd></div>}
