// What the painters say.
import ./rules/commissions { Work }
import ./rules/jobs { Job }
import ./rules/judging { Painter }
import ./rules/orders { Order }

table for_chapel(order: Order) -> Str {
  :shepherd_sky      => "Any honest blue will do, my child. At my age they all look like heaven."
  :shepherd_robe     => "A little better than the sky, they tell me. I'll take your word for it."
  :noah_sky          => "It's the morning after the flood, so I want it pale. Grind it long!"
  :noah_robe         => "It's my first figure on a real wall. Nothing muddy, I beg you."
  :jonah_sky         => "He has been three days in the dark. Give him a clear, light noon."
  :jonah_robe        => "Wet wool, and dark with it. I doubt you'll get that from a pedlar."
  :flight_sky        => "Desert air has no gray in it. I'll know if you've stretched it with ash."
  :flight_robe       => "She must be the one cool thing in all that sand."
  :kings_sky         => "An hour after sunset, and dark enough to hang a star on."
  :annunciation_sky  => "March, at nine in the morning. Light, and perfectly clean."
  :kings_robe        => "He's a king. It should look as though it cost what it cost."
  :vault_sky         => "A whole ceiling! Bring me every decent jar that you have."
  :annunciation_robe => "First washings only, I think. I can see the second from across the nave."
  :madonna_robe      => "I have waited forty years to paint this. Bring me the best blue."
}

table for_town(work: Work) -> Str {
  :inn_sign => "The host of the Star wants it hung before the pilgrims come through."
  :banner   => "They're dyers. Every man in the procession will have an opinion."
  :chest    => "The wedding won't wait, and the bride's mother has told me so twice."
  :shrine   => "The whole street has put in a coin. They want her back for her feast."
  :tray     => "The midwife gives it eight days, and she's never wrong."
  :book     => "It's one small page, but the notary's wife will look at it every morning."
  :shield   => "Nobody will ever strike it. It only has to look brave at the joust."
}

pub fn request(job: Job) -> Text {
  match job {
    :chapel(order) => for_chapel(order)
    :town(commission) => for_town(commission.work)
  }
}

pub table thanks(painter: Painter, is_impressed: Bool) -> Str {
  :bartolo  | false => "Is it blue? It's blue. Bless you."
  :bartolo  | true  => "Why, even I can see that this one is special!"
  :nanni    | false => "It's just as I pictured it. I must go and fetch my mother."
  :nanni    | true  => "Oh! They'll think that I'm better than I am."
  :taddeo   | false => "It's what I asked for. That's rarer than you'd think."
  :taddeo   | true  => "Hm. Better than the contract. Don't tell the Florentines where you live."
  :lucia    | false => "You've cut it fine, but it's an honest color."
  :lucia    | true  => "It goes on like water. I shall have to repaint the rest to deserve it."
  :caterina | false => "I looked for a fault for an hour, and there is none."
  :caterina | true  => "I had thought that this color was only in my head."
}
