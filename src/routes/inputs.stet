// Inputs that several routes take.
import json { Json }
import server/http
import ../records { Reason }

pub type PageSize = Int where 1 <= it <= 200
pub data Paging { cursor: Text = "", limit: PageSize = 50 }
pub Paging is http.Query

pub data Explained { reason: Reason }
pub Explained is Json
