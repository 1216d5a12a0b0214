import ./exec { File }

test "each step is read with its operands" {
  (text, step) = each(
    ("exec", Step.exec(File {})),
    (
      "exec --setgid --setuid=33 --setgid",
      Step.exec(File { is_setuid: true, owner: 33, is_setgid: true }),
    ),
    ("exec --nosuid --nosuid", Step.exec(File { is_nosuid: true })),
    ("exec --file-permitted none", Step.exec(File { has_capabilities: true })),
    (
      "exec --file-effective --file-permitted kill --file-inheritable chown --file-effective",
      Step.exec(File {
        has_capabilities: true,
        permitted: 0x20,
        inheritable: 1,
        is_effective: true,
      }),
    ),
    ("user 4294967294", Step.user(4294967294)),
    ("drop 0x7,-CAP_CHOWN", Step.drop(6)),
    ("caps", Step.caps(NewSets {})),
    ("caps --effective none", Step.caps(NewSets { effective: 0 })),
    (
      "caps --inheritable chown --permitted kill",
      Step.caps(NewSets { permitted: 0x20, inheritable: 1 }),
    ),
    (" \traise \t kill \r", Step.raise(0x20)),
    ("keep-caps", Step.keep_caps),
    ("no-new-privs", Step.no_new_privs),
  )
  expect read_line(3, text) == Line { number: 3, step }
  expect text.words().first() == first_word(step)
}

test "blank lines and comments are skipped, whatever a comment holds" {
  expect read_line(1, each("", " \t", "#", "#exec", "  # drop it")) is none
  expect read_line(1, ['#', 0xff]) is none
}

fn expect_malformed(bytes: [u8], message: Str) {
  _ = read_line(5, bytes) catch e {
    expect e.line_number == 5
    expect e.problem.unquoted().contains(message)
    return
  }

  panic("the line was accepted")
}

test "a malformed line is rejected, with its number and the problem" {
  (text, message) = each(
    ("run", "unknown command"),
    ("EXEC", "unknown command"),
    ("keep_caps", "keep-caps"),
    ("exec --ambient kill", "unknown option --ambient"),
    ("exec --no-new-privs", "unknown option"),
    ("exec # why", "operands"),
    ("exec --setuid", "needs a value"),
    ("exec --setuid 1 --setuid=1", "--setuid was given twice"),
    ("caps --permitted all --effective none --permitted none", "--permitted was given twice"),
    ("caps --bounding none", "unknown option"),
    ("user", "too few"),
    ("user 1 2", "too many"),
    ("user -1", "from 0"),
    ("user 4294967295", "from 0 to 4294967294"),
    ("user 4294967296", "from 0"),
    ("drop", "too few"),
    ("drop kil", "capability names"),
    ("drop -kill", "write all,-sys_admin"),
    ("drop --kill", "unknown option --kill"),
    ("drop chown -kill", "unknown option"),
    ("caps --permitted --effective kill", "needs a value"),
    ("raise kill, chown", "too many"),
    ("no-new-privs 1", "operands"),
    ("help", "can't ask for help"),
    ("exec --help", "can't ask for help"),
  )
  expect_malformed(text, message)
}

test "a step that isn't UTF-8 is malformed" { expect_malformed(concat(["drop ", [0xff]]), "UTF-8") }
