// When an office or a customer is at work.
import json { Json }
import ./local_time { UtcOffset, Week }

pub data Calendar is Json { utc_offset: UtcOffset, hours: Week }
