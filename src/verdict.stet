// Kleene's three-valued logic, in which unknown means "could be either".

pub table Verdict | word: Str {
  no              | "false"
  unknown         | "unknown"
  yes             | "true"
}

pub fn Verdict.known(is_true: Bool) -> Verdict {
  if is_true { :yes } else { :no }
}

pub fn Verdict.opposite(self) -> Verdict {
  match self {
    :no => :yes
    :unknown => :unknown
    :yes => :no
  }
}

pub table both(left: Verdict, right: Verdict) -> Verdict {
  :no  | _    => :no
  _    | :no  => :no
  :yes | :yes => :yes
  _    | _    => :unknown
}

pub table either(left: Verdict, right: Verdict) -> Verdict {
  :yes | _    => :yes
  _    | :yes => :yes
  :no  | :no  => :no
  _    | _    => :unknown
}
