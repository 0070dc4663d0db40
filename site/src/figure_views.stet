// Figures as readers see them.
import extra/data_table/pagination { Pagination }
import ../../share/addresses { Address }
import ../../src/account { Me }
import ../../src/gallery { Exhibit, Gallery }
import ../../src/threads { ShownFigure }
import ./marks { LinkedText, OpeningBadge }

pub view PostFigure(post_id: Str, figure: ShownFigure) {
  <figure class="figure">
    <a
      class="figure-frame"
      href="/figures/{post_id}/{figure.id}"
      target="_blank"
      rel="external"
      title="Open at full size"
    >
      <Picture post_id={post_id} id={figure.id} alt={figure.caption}/>
    </a>
    <figcaption>
      <p class="caption"><LinkedText text={figure.caption}/></p>
      <small class="muted file-name">{figure.name}</small>
    </figcaption>
  </figure>
}

pub view QuakeGallery(found: Gallery, me: Me, on.page: Int) {
  <section class="stack">
    <hgroup><h2>"Figures"</h2><p>{marks.figure_count(found.total)}</p></hgroup>
    <div class="gallery">
      for exhibit in found.exhibits key exhibit.figure.id { <Tile exhibit={exhibit} me={me}/> }
    </div>
    if found.page_count > 1 {
      <Pagination
        label="Pages of figures"
        page={found.page}
        page_count={found.page_count}
        on.change={on.page(value)}
      />
    }
  </section>
}

view Tile(exhibit: Exhibit, me: Me) {
  Exhibit { figure, topic_id, post_id, author, opening } = exhibit

  <figure class="figure">
    <a class="figure-frame" href={Address { topic_id, post_id }.href()} title="Go to its post">
      <Picture post_id={post_id} id={figure.id} alt={figure.caption}/>
    </a>
    <figcaption>
      <p class="caption"><LinkedText text={figure.caption}/></p>
      <div class="chips">
        <small class="muted">"By {author}"</small>
        if me.is_team { <OpeningBadge opens={opening} today={me.today}/> }
      </div>
    </figcaption>
  </figure>
}

pub view Picture(post_id: Str, id: Str, alt: Str) {
  <img src="/figures/{post_id}/{id}" alt={alt} loading="lazy"/>
}
