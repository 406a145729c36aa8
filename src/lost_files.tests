// Sending a photo again after the server has lost its file.
import json
import tasks
import server/scenarios { kill, main_host, move_clock, set_disk_fault, start }
import ./check_ins { Report }
import ./helpers { Home, Member, log_in, new_home, png, send_report, tap, with_server }
import ./pictures { PictureView }

with scenarios

const photo = png("F")

type Damage = removed | cut_short | one_byte_changed

// Does this to every stored copy of the photo, while the server is stopped.
fn Damage.apply(self, file: [u8]) {
  kill()
  main_host().edit_disk(disk => {
    for path in disk.files.keys() {
      if not disk.files[path].starts_with(file) { continue }
      match self {
        :removed => _ = disk.files.swap_remove(path)
        :cut_short => _ = disk.files[path].pop()
        :one_byte_changed => disk.files[path][9] ^= 1
      }
    }
  })

  start([])
}

fn Home.can_fetch(self, member: Member, id: Str, file: [u8]) -> Bool {
  reply = member.client.get("{@path}/pictures/{id}/file")
  reply.end is :status(200) and reply.bytes() == file
}

test "a repeat brings back a lost file, and the picture keeps its details and hearts" {
  (damage, is_from_cy) = (each(Damage.all), each(false, true))
  with_server(() => {
    home = new_home()
    (cy, frame) = (home.add_relative("cy"), home.pair(home.bo))
    id = home.send(home.ann, photo, "caption=The+lake").text_at("id")
    _ = send_report(frame, Report { held: [id], tapped: [id] })
    lake = home.described_to(home.ann, id)
    expect lake.caption == "The lake" and lake.hearts.size == 1

    damage.apply(photo)
    expect not home.can_fetch(home.ann, id, photo)

    reply = home.send(if is_from_cy { cy } else { home.ann }, photo)
    expect reply.status() == 200
    expect reply.body == if is_from_cy { `{}` } else { json.encode(lake) }
    for _ in 0..2 {
      expect home.can_fetch(home.ann, id, photo)
      expect frame.get("/frame/pictures/{id}").bytes() == photo
      expect home.listing(home.ann) == [lake] and home.listing(cy).is_empty()
      start([])
    }
  })
}

test "a repeat that can't be stored is refused" {
  with_server(() => {
    home = new_home()
    id = home.send(home.ann, photo).text_at("id")
    Damage.removed.apply(photo)
    set_disk_fault(:full)
    expect home.send(home.ann, photo).status() == 507

    set_disk_fault(:ok)
    expect home.send(home.ann, photo).status() == 200 and home.can_fetch(home.ann, id, photo)
  })
}

test "a download works while a repeat replaces its file" {
  with_server(() => {
    home = new_home()
    id = home.send(home.ann, photo).text_at("id")
    (status, fetched) = simulate(
      only: [],
      () => tasks.all(
        () => home.send(home.ann, photo).status(),
        () => List.filled_by(5, _ => home.can_fetch(home.bo, id, photo)),
      ),
    )

    expect status == 200 and not fetched.has(false)
  })
}

type Who = ann | bo | cy
type Subject = lake | wedding

type Step =
  | send(Who, Subject)
  | leave_surprise(Who, Subject)
  | tap_surprises
  | damage(Damage, Subject)

// Each of these photos is sent with its subject as its caption.
fn Home.copies_seen_by(self, member: Member, subject: Subject) -> List<PictureView> {
  @listing(member).filter(it => it.caption == subject.name)
}

test "once an upload gets 200 or 201, the couple has a good copy" (steps: List<Step>) {
  set_time_limit(5m)
  with_server(() => {
    home = new_home()
    var people = [home.ann, home.bo, home.add_relative("cy")]
    frames = [home.pair(home.ann), home.pair(home.bo)]
    var gifts = List<Text>()
    for step in [Step.send(:bo, :lake), Step.damage(:removed, :lake)] + steps {
      match step {
        :send(who, subject) => {
          (sender, file) = (people[Int(who)], png(subject.name))
          expect home.send(sender, file, "caption={subject}").status() is 200 | 201

          // That goes for each copy in the collection, and each that the sender can see.
          shared = home.copies_seen_by(people[0], subject).filter(it => it.surprise is none)
          seen = home.copies_seen_by(sender, subject)
          expect not (shared + seen).is_empty()
          for picture in shared { expect home.can_fetch(people[0], picture.id, file) }
          for picture in seen { expect home.can_fetch(sender, picture.id, file) }
        }
        :leave_surprise(who, subject) => {
          reply = home.leave_surprise(people[Int(who)], "caption={subject}", png(subject.name))
          if reply.status() == 201 { gifts.push(reply.text_at("id")) }
        }
        :tap_surprises => {
          move_clock(24h)
          for edit person in people { person.client = log_in(person.client.name) }
          for frame in frames { _ = tap(frame, gifts) }
        }
        :damage(damage, subject) => damage.apply(png(subject.name))
      }
    }
  })
}
