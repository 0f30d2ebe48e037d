// Who the bird is, and what sort of dancer it's becoming.
import icons { Icon }
import ../rules/body { Part }
import ../rules/names { title_of }
import ../rules/style
import ../saved

pub view Profile() {
  live shares = Part.all
    .map(part => (part, style.share_of(saved.memory, part)))
    .filter(((_, share)) => share > 0)

  <section class="profile" aria-label="Your bird">
    <header>
      <label>
        <input
          aria-label="Your bird's name"
          maxlength="14"
          placeholder={saved.default_name}
          value={saved.typed_name}
          on.input={saved.rename(value)}
          on.keydown.enter={Window.focus("room")}
        />
        <Icon name={icons.pencil}/>
      </label>
      <small>"Visit {saved.memory.visit}"</small>
    </header>
    <p class="title">{title_of(style.favorites(saved.memory))}</p>
    if not @shares.is_empty() {
      <div class="blend">
        for (part, share) in @shares key part {
          <i data-part={part.name} style.width="{share}%"></i>
        }
      </div>
      <ul class="shares" aria-label="Where your applause has gone">
        for (part, share) in @shares key part {
          <li data-part={part.name}>"{part.label} {share}%"</li>
        }
      </ul>
    }
  </section>
}
