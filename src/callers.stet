// Who may call a route. A handler's first parameter is one of these, which only a caller with the
// right role gets. src/access.stet says which rows each of them then reaches.
import error
import json { Json }
import sql { Row }
import server/http { SignedIn }
import server/verbs { NoDatabase }

pub type Role = landowner | hand | office | farmer
pub Role is Json
pub Role is Row

data Person { id: Int, role: Role }

// Refuses a caller whose role isn't listed. The library holds what `accounts.sign_in` gave it.
fn admit_roles(by: SignedIn<Text>, allowed: [Role]) -> Person {
  claim if succeeds { result.role == Role.all[by.role] }

  role = Role.all[by.role]
  if not allowed.has(role) { fail error.forbidden() }
  Person { id: by.id.to_int() else panic("an account's id is a number"), role }
}

fn refused_roles(allowed: [Role]) -> List<Str> {
  Role.all.filter(role => not allowed.has(role)).map(role => role.name)
}

// Manages accounts, ponds and leases.
pub check Farmer { person: Person }

pub Farmer is verbs.Caller<Text> {
  checks = refused_roles([:farmer])
  fn admit(take by: SignedIn<Text>, _given: (), edit _tx: NoDatabase) -> Farmer {
    claim if succeeds { Role.all[by.role] == :farmer }

    Farmer { person: admit_roles(by, [:farmer]) }
  }
}

pub fn Farmer.member(self) -> Member { Member { person: @person } }

pub fn Farmer.reader(self) -> Reader { Reader { person: @person } }

// Anyone with an account.
pub check Member { person: Person }

pub Member is verbs.Caller<Text> {
  checks = refused_roles(Role.all)
  fn admit(take by: SignedIn<Text>, _given: (), edit _tx: NoDatabase) -> Member {
    Member { person: admit_roles(by, Role.all) }
  }
}

pub fn Member.id(self) -> Int { @person.id }

pub fn Member.role(self) -> Role { @person.role }

// Enters prices, loads and payments.
pub check Office { person: Person }

pub Office is verbs.Caller<Text> {
  checks = refused_roles([:office, :farmer])
  fn admit(take by: SignedIn<Text>, _given: (), edit _tx: NoDatabase) -> Office {
    // The office sees money, and everyone's ponds.
    claim if succeeds { Role.all[by.role] is not :hand | :landowner }

    Office { person: admit_roles(by, [:office, :farmer]) }
  }
}

pub fn Office.reader(self) -> Reader { Reader { person: @person } }

// Logs runs.
pub check Crew { person: Person }

pub Crew is verbs.Caller<Text> {
  checks = refused_roles([:hand, :office, :farmer])
  fn admit(take by: SignedIn<Text>, _given: (), edit _tx: NoDatabase) -> Crew {
    // The crew sees everyone's ponds.
    claim if succeeds { Role.all[by.role] != :landowner }

    Crew { person: admit_roles(by, [:hand, :office, :farmer]) }
  }
}

pub fn Crew.id(self) -> Int { @person.id }

pub fn Crew.member(self) -> Member { Member { person: @person } }

// Reads reports, loads, leases and payments, which have money in them.
pub check Reader { person: Person }

pub Reader is verbs.Caller<Text> {
  checks = refused_roles([:landowner, :office, :farmer])
  fn admit(take by: SignedIn<Text>, _given: (), edit _tx: NoDatabase) -> Reader {
    claim if succeeds { Role.all[by.role] != :hand }

    Reader { person: admit_roles(by, [:landowner, :office, :farmer]) }
  }
}

pub fn Reader.id(self) -> Int { @person.id }

pub fn Reader.member(self) -> Member { Member { person: @person } }

pub fn Reader.is_landowner(self) -> Bool { @person.role == :landowner }
