// Who may do what. All members work for one carmaker, so access depends on roles alone.
import json { Json }

// The admin is the account library's staff, and has none of the roles below unless granted them.
pub const admin_rank = 1

// A reader is someone from another team, who asks what is covered.
pub type Role = modeler | specialist | lead | reader
pub Role is Json
