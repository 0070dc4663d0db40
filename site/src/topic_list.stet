// A page of topics, as the front page and a quake's screen show it.
import extra/data_table/pagination { Pagination }
import widgets/relative_time { RelativeTime }
import ../../share/addresses { Address }
import ../../src/account { Me }
import ../../src/topics { ListedTopic, TopicPage }
import ./marks { OpeningBadge, QuakeChip }

const max_chips = 5

pub view TopicList(found: TopicPage, me: Me, empty: Str, on.page: Int) {
  if found.topics.is_empty() { <p class="empty">{empty}</p> }
  <ul class="topics">
    for topic in found.topics { <TopicRow topic={topic} me={me}/> }
  </ul>
  if found.page_count > 1 {
    <Pagination page={found.page} page_count={found.page_count} on.change={on.page(value)}/>
  }
}

view TopicRow(topic: ListedTopic, me: Me) {
  <li class="topic">
    <div class="topic-main">
      <h3><a href={Address { topic_id: topic.id }.href()}>{topic.title}</a></h3>
      <p class="excerpt">{topic.excerpt}</p>
      <small class="muted news">
        "Started by {topic.author} · "
        match topic.news {
          :posted(author) => if topic.post_count > 1 { "latest by {author} " }
          :opened => "opened "
        }
        <RelativeTime at={topic.news_at} is_past={true}/>
      </small>
      if not topic.tags.is_empty() {
        <div class="chips">
          for tag in topic.tags[..min(max_chips, topic.tags.size)] {
            <QuakeChip tag={tag} today={me.today}/>
          }
          if topic.tags.size > max_chips {
            <small class="muted">"and {topic.tags.size - max_chips} more"</small>
          }
        </div>
      }
    </div>
    <div class="topic-state">
      if me.is_team { <OpeningBadge opens={topic.opening} today={me.today}/> }
      <small class="muted tally">{marks.tally(topic.post_count, topic.held_count)}</small>
    </div>
  </li>
}
