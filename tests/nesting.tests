// Following the session into and out of programs.
import transcript { Program }
import ./helpers { follow, mysql, nesting_shell, node, pdb, python }

test "a program is entered and left" {
  expect follow("$ python3 \nPython 3\n>>> 1\n1\n>>> exit()\n$ ls")
    == ["sh0 python3 ", "py1 1", "py1 exit()", "sh0 ls"]
}

test "whitespace around a command doesn't hide an exit" {
  exit = each("exit ", " exit", "\texit\t")
  expect follow("$ bash\n$ {exit}\n$ ls") == ["sh0 bash", "sh1 {exit}", "sh0 ls"]
}

test "a start that's continued over several lines is followed" {
  programs = [nesting_shell(), Program { ..python(), started_by: ["docker run <text> python"] }]
  expect follow("$ docker run -it \\\n> python\nPython 3\n>>> 1", programs)
    == ["sh0 docker run -it \\\npython", "py1 1"]
}

test "a command starts nothing until it's finished" {
  programs = [nesting_shell(), Program { ..mysql(), started_by: ["mysql <text>"] }]
  expect follow("$ mysql -e \\\n  'select 2 > 1'\n1", programs)
    == ["sh0 mysql -e \\\n  'select 2 > 1'"]
  expect follow("$ ssh \\\n> db uptime\nup\n$ ls") == ["sh0 ssh \\\ndb uptime", "sh0 ls"]
}

test "the prompt of a program that isn't running is output" {
  expect follow("$ cat doc\n>>> 1\n$ ls") == ["sh0 cat doc", "sh0 ls"]
  expect follow("$ python3\n>>> exit()\n$ cat doc\n>>> 1")
    == ["sh0 python3", "py1 exit()", "sh0 cat doc"]
}

test "only the running program's continuation prompts count" {
  expect follow("$ python3\n>>> a\n> b\n$ c\n... d") == ["sh0 python3", "py1 a", "sh0 c"]
}

test "a start or an exit that fails changes nothing" {
  expect follow("$ python3\nnot found\n$ cat doc\n>>> 1") == ["sh0 python3", "sh0 cat doc"]
  expect follow(">>> exit()\nNameError\n>>> 1") == ["py1 exit()", "py1 1"]
  expect follow("$ exit\n$ ls") == ["sh0 exit", "sh0 ls"]
}

test "an outer prompt ends any number of programs" {
  expect follow("$ python3\n>>> f()\n(Pdb) up\n$ ls")
    == ["sh0 python3", "py1 f()", "pdb2 up", "sh0 ls"]
}

test "a program that needs an exit can print an outer prompt" {
  programs = [nesting_shell(), Program { ..python(), needs_exit: true }, pdb()]
  expect follow(">>> price\n$ 5\n>>> f()\n(Pdb) p\n$ 6\n>>> exit()\n$ ls", programs)
    == ["py1 price", "py1 f()", "pdb2 p", "py1 exit()", "sh0 ls"]
}

test "commands show the depth when the prompt doesn't change" {
  expect follow("$ ssh db\nme@db:~$ bash\nme@db:~$ exit\nme@db:~$ exit\nlogout\n$ ls")
    == ["sh0 ssh db", "sh1 bash", "sh2 exit", "sh1 exit", "sh0 ls"]
  expect follow(">>> python3\nNameError\n>>> 1") == ["py1 python3", "py1 1"]
}

test "Node's prompt isn't taken for the shell's continuation prompt, or the other way round" {
  expect follow("$ node\n> 1\n1\n> 2") == ["sh0 node", "node1 1", "node1 2"]
  expect follow("$ node \\\n> -i\nWelcome\n> 1") == ["sh0 node \\\n-i", "node1 1"]
  expect follow("$ echo 'a\n> b'\na\n> c") == ["sh0 echo 'a\nb'"]
}

test "a transcript may begin inside a program" {
  expect follow("Python 3\n>>> 1\n1\n$ ls") == ["py1 1", "sh0 ls"]
}

test "a continuation prompt doesn't enter its own program" {
  expect follow("$ mysql\nWelcome\n    -> drop\ndb> 1", [nesting_shell(), mysql()])
    == ["sh0 mysql", "mysql1 1"]
  expect follow("Notes\n    -> drop\ndb> 1", [nesting_shell(), mysql()]) == ["mysql1 1"]
  expect follow("$ cat log\na\n    -> drop", [
    nesting_shell(),
    Program { ..mysql(), started_by: [] },
  ]) == ["sh0 cat log"]
}

test "a continuation prompt doesn't return to its own program" {
  expect follow("db> f()\n(Pdb) p\na\n    -> drop", [mysql(), pdb()]) == ["mysql0 f()", "pdb1 p"]
}

test "a continuation prompt is still one after a command that starts the same program again" {
  programs = [Program { ..mysql(), starts_itself: true }]
  expect follow("db> mysql\nError\n    -> drop", programs) == ["mysql0 mysql"]
  expect follow("db> mysql\n    -> more", programs) == ["mysql0 mysql\nmore"]
}
