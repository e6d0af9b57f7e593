import widgets/dialog
import widgets/tabs
import widgets/toasts
import ./art/wall { Wall }
import ./game
import ./place
import ./rooms/blending { Blending }
import ./rooms/cards { Cards }
import ./rooms/chapel { Chapel }
import ./rooms/jars { Shelf }
import ./rooms/ledger { Ledger }
import ./rooms/offer { Announcement }
import ./rooms/outfitter { Outfitter }
import ./rooms/unveiling { Unveiling }
import ./rooms/workshop { Workshop }
import ./rules/shop { feast_day }
import ./rules/tools { Tool }
import ./rules/warnings
import ./words

// No handler throws a game away, or sells off a jar, unless the player has said yes.
claim before game.start_over(_) { dialog.confirm returned true }
claim before game.sell_off(_) { dialog.confirm returned true }

// And none does either of those by another route.
claim never uses shop.Shop.new except [game.start_over, game.unsaved_game]
claim never uses shop.Shop.sell_off except [game.sell_off]

// Nor does any break a promise without a yes, or make a risky move that goes around the question.
claim before warnings.make_as_agreed(_, _, _) { dialog.confirm returned true }
claim never uses shop.Shop.wait_for_stones except [warnings.outcome]
claim never uses shop.Shop.buy_stone except [warnings.outcome]
claim never uses shop.Shop.wash except [warnings.outcome]
claim never uses shop.Shop.sell except [warnings.outcome]

view Masthead() {
  <header class="masthead">
    <h1>"The Best Blue"</h1>
    <dl>
      <div>
        <dt>"Purse"</dt><dd class="purse" key={game.now.purse}>{words.soldi(game.now.purse)}</dd>
      </div>
      if game.now.owed() > 0 and not game.now.is_finished() {
        <div class="owed"><dt>"Owed to the town"</dt><dd>{words.soldi(game.now.owed())}</dd></div>
      }
      <div><dt>"Feast on day {feast_day}"</dt><dd class="day">"Day {game.now.day}"</dd></div>
      if game.now.fine() > 0 and not game.now.is_finished() {
        <div class="fine"><dt>"Fine so far"</dt><dd>{words.soldi(game.now.fine())}</dd></div>
      }
    </dl>
  </header>
}

view Rooms() {
  live can_afford_tool = Tool.all.any(tool => game.now.can_buy(tool))

  <main>
    if game.was_save_unreadable {
      <p class="alert warning" role="alert">
        "Your saved game couldn't be read, so this is a new one."
      </p>
    }
    <div id="rooms-top">
      <tabs.Tabs
        id="rooms"
        aria-label="Rooms"
        items={place.rooms}
        selected={place.room}
        on.select={place.enter(value)}
      >
        view label(room) {
          <span class.affordable={room == :outfitter and @can_afford_tool}>{room.title}</span>
        }
      </tabs.Tabs>
    </div>
    <tabs.Panel id="rooms" class="stage">
      match place.room {
        :workshop => <Workshop/>
        :blending => if place.job is some(job) { <Blending key={job.name()} job={job}/> }
        :outfitter => <Outfitter/>
        :ledger => <Ledger/>
        :chapel => <Chapel/>
      }
    </tabs.Panel>
    if place.room == :workshop { <Shelf/> }
  </main>
}

view Page() {
  // Blues are judged by eye, so they're always shown on the same light ground.
  <div class="light">
    <Masthead/>
    <div class="layout">
      <Rooms/>
      if not game.now.is_finished() {
        <aside>
          if place.room != :chapel {
            <button
              class="plain glimpse"
              aria-label="Visit the chapel"
              on.click={place.enter(:chapel)}
            >
              <Wall sales={game.now.sales}/>
            </button>
          }
          <Cards/>
        </aside>
      }
    </div>
    if game.unveiled is some((job, blend)) {
      <Unveiling job={job} blend={blend} on.close={game.end_unveiling()}/>
    } else if game.announced is some(offer) {
      <Announcement key={offer.work} offer={offer}/>
    }
    <dialog.ConfirmDialog/>
    <toasts.ToastList/>
  </div>
}
