import ./godwit { position_of, product }
import ./helpers { whole_guide }
import ./stations { Switch }

test "each chapter has its own steps, command and file" {
  switch = Switch { at: position_of("2.1"), name: "cipher", value: "aes-128" }
  file = lines.parse("use encryption\ntimeout = 5s")
  (have, want) = (position_of("2.0"), position_of("2.2"))
  expect whole_guide(product, file, have, want, switched_on: [switch]).markdown == """
    # Upgrading Godwit from 2.0 to 2.2

    ## Stop over at 2.1

    - [ ] Install Godwit 2.1. Don't start it until your settings are ready.
    - [ ] `cipher` now defaults to `aes-256`, not `aes-128`. It's stronger, and slower on old processors.
      ```diff
      +cipher = aes-128
      ```
    - [ ] Run `godwit keys rewrap`. Only 2.1 can convert an old encryption key. No later release can open one.

    Your godwit.conf is now:

    ```
    use encryption
    timeout = 5s
    cipher = aes-128
    ```

    ## Arrive at 2.2

    - [ ] Install Godwit 2.2. Don't start it until your settings are ready.
    - [ ] Split `timeout` into `open_wait` and `read_wait`. Waking a disk takes longer than reading one.
      ```diff
      -timeout = 5s
      +open_wait = 5s
      +read_wait = 5s
      ```

    Your godwit.conf is now:

    ```
    use encryption
    open_wait = 5s
    read_wait = 5s
    cipher = aes-128
    ```

    """
}

test "a warning stands out under its step, and above her new file" {
  file = lines.parse("use bucket\npart_size = 16MB")
  (have, want) = (position_of("3.1"), position_of("3.2"))
  text = whole_guide(product, file, have, want, chosen: ["cloud", "archive"]).markdown
  warning = "> **Check `part_size` and `pack_size`: each has the value of your `part_size`.**"
  expect text.contains("`archive`.\n  {warning}\n  ```diff\n  -part_size = 16MB\n")
  expect text.contains("is now:\n\n{warning}\n\n```\nuse cloud\n")
}

test "the guide has its product's name and file name" {
  avocet = Product { ..product, name: "Avocet", file_name: "avocet.ini" }
  text = whole_guide(avocet, lines.parse("threads = 1"), 0, 1).markdown
  expect text.starts_with("# Upgrading Avocet from 1.0 to 1.1\n")
  expect text.contains("- [ ] Install Avocet 1.1.") and text.contains("Your avocet.ini is now:")
}
