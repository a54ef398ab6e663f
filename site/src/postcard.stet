// A picture of the village to keep. It's painted afresh, so it's the same from any screen.
import browser
import widgets/toasts
import ./game
import ./picture/scene

pub action download() {
  skip if running

  card = document.create_element("canvas")
  scene.paint_postcard(card, document.create_element("canvas"), game.village)
  name = "{game.village.works.valley.title()}.png"
  if await card.blob("image/png") is some(picture) {
    Files.download(File([picture], name))
  } else {
    toasts.show("This browser couldn't make the postcard.", kind: :error)
  }
}
