// Why an edit or a list can't be taken, in words for the writer.
pub data Refusal { reason: Text }
