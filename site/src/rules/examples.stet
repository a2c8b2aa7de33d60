// Finished interviews, for a visitor who has no Godwit of her own.
import ./godwit { position_of }
import ./interview { Interview, Span }

pub data Example { key title: Text, about: Text, answers: Interview }

pub const examples: List<Example> = [laptop, studio, server]

const laptop = Example {
  title: "Mina's laptop",
  about: "Six releases in one jump, and two names that trade places.",
  answers: Interview {
    span: span("1.0", "2.3"),
    text: """
      # Mina's laptop
      exclude = *.iso  # too big
      threads = 1
      timeout = 2m
      log = debug
      output = ~/godwit.log

      use schedule
      interval = 6h

      """,
  },
}

const studio = Example {
  title: "A photo studio",
  about: "Two forks, and a stopover that it can't avoid.",
  answers: Interview {
    span: span("2.0", "4.1"),
    text: """
      # Harbor Photo, back office
      source = /srv/shoots
      ignore = *.tmp
      compression = none  # JPEGs won't shrink
      workers = 12

      use bucket
      bucket_url = s3://harbor-photo

      use alerts
      alert_to = "#backups"

      """,
    chosen: ["cloud", "chat"],
  },
}

const server = Example {
  title: "The server in the closet",
  about: "Nobody has touched it since 2022.",
  answers: Interview {
    span: span("1.0", "4.1"),
    text: """
      # Do not touch. Ask Priya.
      target = /mnt/raid
      keep_days = 365

      use encryption
      key_file = /etc/godwit.key

      use remote
      remote_url = s3://vault

      use tape

      """,
    chosen: ["bucket", "archive"],
  },
}

fn span(have: Str, want: Str) -> Span { Span { have: position_of(have), want: position_of(want) } }
