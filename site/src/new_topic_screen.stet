import router
import ../../share/addresses { Address }
import ../../src/account
import ./composer { Composer }
import ./layout { Shell }

view NewTopicScreen() at "/new" in Shell {
  live me = await Server.account.me()

  // A visitor is refused this, and so gets the sign-in form.
  live name = await Server.account.my_name()

  <title>"Start a topic"</title>
  <div class="stack reading">
    <hgroup>
      <h1>"Start a topic"</h1>
      <p>"The team can read it at once. Visitors will see it, signed “{@name}”, when it opens."</p>
    </hgroup>
    <Composer
      parent_id={none}
      today={@me.today}
      on.posted={router.push(Address { topic_id: value }.href())}
      on.cancel={router.push("/")}
    />
  </div>
}
