// Sending a photo again after the server has lost its file.
import json
import server/scenarios { kill, main_host, start }
import ./check_ins { Report }
import ./helpers { Home, Member, new_home, png, send_report, with_server }

with scenarios

const photo = png("F")

type Damage = removed | cut_short | one_byte_changed

// Does this to every stored copy of the photo, while the server is stopped.
fn Damage.apply(self, file: [u8]) {
  kill()
  main_host().edit_disk(disk => {
    for path in disk.files.keys() {
      if not disk.files[path].starts_with(file) { continue }
      match self {
        :removed => _ = disk.files.swap_remove(path)
        :cut_short => _ = disk.files[path].pop()
        :one_byte_changed => disk.files[path][9] ^= 1
      }
    }
  })

  start([])
}

fn Home.can_fetch(self, member: Member, id: Str, file: [u8]) -> Bool {
  reply = member.client.get("{@path}/pictures/{id}/file")
  reply.end is :status(200) and reply.bytes() == file
}

test "a repeat brings back a lost file, and the picture keeps its details and hearts" {
  (damage, is_from_cy) = (each(Damage.all), each(false, true))
  with_server(() => {
    home = new_home()
    (cy, frame) = (home.add_relative("cy"), home.pair(home.bo))
    id = home.send(home.ann, photo, "caption=The+lake").text_at("id")
    _ = send_report(frame, Report { held: [id], tapped: [id] })
    lake = home.described_to(home.ann, id)
    expect lake.caption == "The lake" and lake.hearts.size == 1

    damage.apply(photo)
    expect not home.can_fetch(home.ann, id, photo)

    reply = home.send(if is_from_cy { cy } else { home.ann }, photo)
    expect reply.status() == 200
    expect reply.body == if is_from_cy { `{}` } else { json.encode(lake) }
    for _ in 0..2 {
      expect home.can_fetch(home.ann, id, photo)
      expect frame.get("/frame/pictures/{id}").bytes() == photo
      expect home.listing(home.ann) == [lake] and home.listing(cy).is_empty()
      start([])
    }
  })
}
