// How far an adopted remedy has got. A decision from before there were jobs isn't tracked.
pub table JobStage | label: Str    | tone: Literal {
  to_do            | "To do"       | "warning"
  to_check         | "To check"    | "hue-1"
  working          | "Working"     | "success"
  failed           | "Failed"      | "danger"
  not_tracked      | "Not tracked" | "neutral"
}
