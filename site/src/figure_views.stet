// Figures as readers see them.
import ../../src/threads { ShownFigure }
import ./marks { LinkedText }

pub view PostFigure(post_id: Str, figure: ShownFigure) {
  <figure class="figure">
    <a
      class="figure-frame"
      href="/figures/{post_id}/{figure.id}"
      target="_blank"
      rel="external"
      title="Open at full size"
    >
      <Picture post_id={post_id} id={figure.id} alt={figure.caption}/>
    </a>
    <figcaption>
      <p class="caption"><LinkedText text={figure.caption}/></p>
      <small class="muted file-name">{figure.name}</small>
    </figcaption>
  </figure>
}

pub view Picture(post_id: Str, id: Str, alt: Str) {
  <img src="/figures/{post_id}/{id}" alt={alt} loading="lazy"/>
}
