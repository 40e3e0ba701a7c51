// Why a teacher's paste, chart or link can't be used, in words for her. If they quote a cell,
// `unquoted` says the same where a student might read it.
pub data Problem { message: Text, unquoted: Text? = none }
