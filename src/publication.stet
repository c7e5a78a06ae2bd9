// What a respondent allows to be published.
import json { Json }
import sql { Row }

pub type Publication = named | anonymous | confidential
pub Publication is Json
pub Publication is Row
