// The limits on an HTTP request that aren't the server library's own.
import system
import server/http

pub const max_body = 262_144

// For a read whose memory grows with the history. The library's fixed limit for one request would
// refuse it however much the server had. STET_MEMORY still stops it before the server runs out.
pub const whole_history = http.Options { memory: system.no_limit }
