// The row of monsters to choose from.
import browser
import ./game
import ./rules/family { family_profiles }
import ./rules/monster { Look }
import ./rules/queue
import ./save
import ./scene/face

fn draw_portrait(canvas: HTMLCanvasElement, look: Look) {
  pen = canvas.get_context("2d") else return
  pen.set_transform(0.32, 0, 0, 0.32, -3, -1)
  pen.line_cap = :round
  pen.line_join = :round
  face.draw_head(pen, look, 0.0, 0.2, face.head_center)
}

pub view Roster() {
  live waiting = queue.waiting_visitor(save.album, game.number)
  live is_visitor_in = game.number >= family_profiles.size
  live guest = if @is_visitor_in { game.number } else { @waiting }
  live guest_look = game.look_of(@guest)

  <nav aria-label="Monsters">
    for number, member in family_profiles key number {
      <Portrait number={number} leads_to={number} name={member.name} look={member.look}/>
    }
    <Portrait key={@guest} number={@guest} leads_to={@waiting} name="Visitor" look={@guest_look}/>
  </nav>
}

view Portrait(number: Size, leads_to: Size, name: Str, look: Look) {
  stars = save.album.best_stars(number)

  <button
    class="plain"
    aria-label={name}
    aria-description={stars.with_noun("star", "stars")}
    aria-current={game.number == number}
    on.click={if game.number != leads_to { game.meet(leads_to) }}
  >
    <canvas width="96" height="96" on.mount={draw_portrait(element, look)}></canvas>
    <span class="caption">{name}</span>
    <span class="stars">{"★".repeat(stars)}</span>
  </button>
}
