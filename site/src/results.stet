// The end of a game, and the start of the next.
import icons { Icon }
import widgets/dialog { Dialog }
import widgets/toasts
import ./game { Game }
import ./session
import ./story { Story }
import ./words

pub view Results(game: Game, story: Story) {
  <section class="panel results" aria-label="Results" tabindex="-1" autofocus>
    <small class="shuffle">{words.shuffle_name(story.shuffle)}</small>
    <h2>{words.rank(game.coins())}</h2>
    <p class="total">{words.coins(game.coins())}</p>
    <Takings game={game}/>
    if story.earlier_best > 0 {
      <p class="record">
        if game.coins() > story.earlier_best {
          "That beats your best of {story.earlier_best.with_commas()}!"
        } else {
          "Your best is {story.earlier_best.with_commas()}."
        }
      </p>
    }
    <div class="row">
      <button class="primary" on.click={session.start_over(session.fresh_shuffle())}>
        "Play again"
      </button>
      <button on.click={share(words.summary(game, story.shuffle))}>
        <Icon name={icons.share_2}/>"Copy result"
      </button>
    </div>
  </section>
}

view Takings(game: Game) {
  <dl class="takings">
    <div><dt>"Fares"</dt><dd>{game.fares().with_commas()}</dd></div>
    <div><dt>"{words.peanuts(game.pouch)} sold"</dt><dd>"{game.peanut_sale()}"</dd></div>
    if game.herd_bonus() > 0 {
      <div><dt>"The whole herd"</dt><dd>"{game.herd_bonus()}"</dd></div>
    }
  </dl>
}

action share(summary: Text) {
  skip if running

  if await Clipboard.write(summary) {
    toasts.show("Copied, and ready to send to a friend.", kind: :success)
  } else {
    toasts.show("This browser wouldn't copy it.", kind: :error)
  }
}

pub view NewGame(on.close) {
  live is_under_way = session.game.phase != :over and not session.story.moves.is_empty()

  <Dialog aria-label="Start a new game" on.close={on.close()}>
    <h2>"Start a new game"</h2>
    <p>
      "Today's bag is shuffled the same way for everyone, so you can compare fares with a friend."
    </p>
    if @is_under_way {
      <p class="alert warning">"This gives up the game that you're playing."</p>
    }
    <footer class="row">
      <button class="ghost" on.click={on.close()}>"Cancel"</button>
      <button
        on.click={
          session.start_over(session.todays_shuffle())
          on.close()
        }
      >
        "Today's bag"
      </button>
      <button
        class="primary"
        on.click={
          session.start_over(session.fresh_shuffle())
          on.close()
        }
      >
        "A fresh bag"
      </button>
    </footer>
  </Dialog>
}
